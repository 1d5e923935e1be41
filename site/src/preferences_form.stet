import editing { Draft }
import widgets/toasts
import ../../src/preferences { Preferences }
import ./layout { Field }

pub view PreferencesForm(saved: Preferences) {
  var draft = Draft.of(saved)

  <form
    class="card"
    edits={edit @draft}
    key={1}
    on.submit={
      await Server.preferences.save(form)
      toasts.show("Your preferences are saved.", kind: :success)
    }
  >
    <h2>"Preferences"</h2>
    <Field
      label="Daily limit"
      hint="The most calls that you'll take in one day."
      inputmode="numeric"
      value={edit @draft.daily_limit}
      required
    />
    <Field
      label="Meeting link"
      hint="Customers see this once they've booked with you."
      inputmode="url"
      placeholder="https://"
      value={edit @draft.meeting_link}
    />
    <footer><button>"Save preferences"</button></footer>
  </form>
}
