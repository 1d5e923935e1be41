// The team's settings, which only a manager sees.
import editing { Draft }
import text_search
import widgets/combobox
import widgets/toasts
import ../../src/team
import ./layout { Field, Shell }
import ./wording { zone_label }

view SettingsScreen() at "/settings" in Shell {
  live saved = await Server.team.details()
  live zones = await Server.team.time_zones()
  var draft = Draft.of(@saved)
  var search = ""
  live matches = @zones.map(zone_option).filter(it => text_search.contains(it.label, @search))

  <title>"Settings"</title>
  <main class="flow narrow">
    <h1>"Settings"</h1>
    <form
      class="card"
      edits={edit @draft}
      key={1}
      on.submit={
        await Server.team.save(form)
        toasts.show("The settings are saved.", kind: :success)
      }
    >
      <Field
        label="Team name"
        hint="Customers see this on every page."
        value={edit @draft.name}
        required
      />
      <div>
        <label>
          "Time zone"
          <combobox.SelectField
            aria-label="Time zone"
            style.width="100%"
            value={edit @draft.time_zone}
            options={@matches}
            saved={@saved.time_zone.map(zone_option)}
            on.search={@search = value}
            required
          />
        </label>
        <small class="hint">"Hosts enter their hours in this zone. Customers see their own."</small>
      </div>
      <Field
        label="Hours of notice"
        hint="Nobody can book a call that begins sooner than this."
        inputmode="numeric"
        value={edit @draft.notice_hours}
        required
      />
      <Field
        label="Upcoming calls per customer"
        hint="A customer who has this many can't book another. Leave it blank for no cap."
        inputmode="numeric"
        value={edit @draft.call_cap}
      />
      <footer><button class="primary">"Save settings"</button></footer>
    </form>
  </main>
}

fn zone_option(name: Text) -> combobox.Option {
  combobox.Option { value: name, label: zone_label(name) }
}
