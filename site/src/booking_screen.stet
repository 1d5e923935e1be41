// The booking page. Anyone can look, and a customer signs in once they've picked a time.
import icons { Icon }
import locale
import router
import widgets/dialog
import ../../src/account
import ../../src/booking
import ../../src/roles { Role }
import ../../src/team
import ./layout { Shell }
import ./sign_in { SignInForm }
import ./time_picker { TimePicker }
import ./wording { call_hours, own_zone }

// `picked` is a start in milliseconds. It's in the address, since signing in reloads the page.
view BookingScreen(edit picked: Int? = none) at "/" in Shell {
  live me = await Server.account.me()
  live team_name = await Server.team.name()
  live openings = await Server.booking.openings()

  // This outlasts the dialog, since they may have to pick another time.
  var topic = ""

  <title>"Book a call · {@team_name}"</title>
  <main class="flow">
    if @openings.is_empty() { <FirstSteps role={@me?.role else :customer}/> }
    <div class="booking">
      <div class="intro">
        <p class="team wide-only">{@team_name}</p>
        <h1>"Book a call"</h1>
        <p class="wide-only">
          "Pick a time that suits you, and we'll match you with someone who's free."
        </p>
        <ul>
          <li><Icon name={icons.clock}/>"One hour"</li>
          <li><Icon name={icons.globe}/>"Shown in {own_zone()}"</li>
          <li><Icon name={icons.calendar_sync}/>"Easy to move or cancel"</li>
        </ul>
      </div>
      <div class="choices"><TimePicker openings={@openings} on.pick={@picked = value.ms()}/></div>
    </div>
    if @picked is some(ms) and Moment.checked_from_ms(ms) is some(start) {
      <Confirmation
        start={start}
        role={@me?.role}
        is_free={@openings.has(start)}
        topic={edit @topic}
        on.close={@picked = none}
      />
    }
  </main>
}

// Tells the team why their calendar is empty.
view FirstSteps(role: Role) {
  if role is :manager {
    <div class="alert">
      <p>
        "To offer times, " <a href="/settings">"set your time zone"</a> " and "
        <a href="/people">"invite your hosts"</a> ", who each enter their hours."
      </p>
    </div>
  } else if role is :host {
    <div class="alert"><p>"To offer times, " <a href="/hours">"enter your hours"</a> "."</p></div>
  }
}

view Confirmation(start: Moment, role: Role?, is_free: Bool, edit topic: Text, on.close) {
  // Once they've confirmed, it may be their own call that took the hour. The server then answers.
  var has_confirmed = false

  <dialog.Dialog aria-label="Confirm your call" on.close={on.close()}>
    <div class="stack">
      <div class="picked">
        <hgroup>
          <h2>{locale.moment_date(start, :full)}</h2>
          <p>"{call_hours(start)}, {own_zone()}"</p>
        </hgroup>
        <button class="ghost icon" aria-label="Close" on.click={on.close()}>
          <Icon name={icons.x}/>
        </button>
      </div>
      if not is_free and not @has_confirmed {
        <p class="alert warning" role="status">
          "That time is no longer free. Please pick another."
        </p>
      }
      match role {
        none => <SignInForm purpose="Sign in or create an account to confirm this time."/>
        some(:customer) => <ConfirmForm
          start={start}
          topic={edit @topic}
          on.send={@has_confirmed = true}
        />
        else => <p>"A customer would confirm here. You're on the team, so you can only look."</p>
      }
    </div>
  </dialog.Dialog>
}

view ConfirmForm(start: Moment, edit topic: Text, on.send) {
  <form
    key={1}
    on.submit={
      on.send()
      id = await Server.booking.confirm(start, form)
      router.replace("/calls/{id}")
    }
  >
    <div>
      <label>
        "What would you like to talk about? (optional)"
        <textarea name="topic" value={edit @topic} rows="3" autofocus></textarea>
      </label>
      <small class="hint">
        "Your host and their manager will see this, with your name and email."
      </small>
    </div>
    <footer><button class="primary">"Confirm call"</button></footer>
  </form>
}
