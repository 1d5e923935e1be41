// The calls that someone has booked or hosts.
import icons { Icon }
import locale
import ../../src/appointments { Listed }
import ./layout { Shell }
import ./wording { call_hours, own_zone }

view AgendaScreen() at "/calls" in Shell {
  live agenda = await Server.appointments.mine()

  <title>"My calls"</title>
  <main class="flow narrow">
    <hgroup><h1>"My calls"</h1><p>"Shown in {own_zone()}."</p></hgroup>
    if @agenda.upcoming.is_empty() {
      <div class="empty">
        <Icon name={icons.calendar_check}/>
        <p>"You have no calls coming up."</p>
        if @agenda.may_book {
          <a class="button primary" href="/">"Find a time"</a>
        } else {
          <a class="button primary" href="/hours">"Check your hours"</a>
        }
      </div>
    } else {
      <CallList calls={@agenda.upcoming} aria-label="Upcoming calls"/>
    }
    if not @agenda.earlier.is_empty() {
      <section>
        <h2>"Recent calls"</h2>
        <CallList calls={@agenda.earlier} aria-label="Recent calls"/>
      </section>
    }
  </main>
}

view CallList(calls: List<Listed>, ...ul) {
  <ul ...>
    for listed in calls key listed.appointment.id { <CallRow listed={listed}/> }
  </ul>
}

view CallRow(listed: Listed) {
  live call = listed.appointment

  <li>
    <a class="call" class.canceled={@call.is_canceled} href="/calls/{@call.id}">
      <span class="date">
        <small>{locale.moment_date(@call.start, :short_weekday)}</small>
        <b>{locale.moment_date(@call.start, :month_and_day)}</b>
      </span>
      <span class="summary">
        <strong>{call_hours(@call.start)}</strong>
        <span class="muted">
          "With {if listed.is_own_booking { @call.host } else { listed.customer }}"
          if not listed.topic.is_blank() { " · {listed.topic}" }
        </span>
      </span>
      if @call.is_canceled { <span class="badge danger">"Canceled"</span> }
      <Icon name={icons.chevron_right}/>
    </a>
  </li>
}
