// Where a customer picks a new time for a call.
import calls
import router
import widgets/dialog
import ../../src/appointments
import ../../src/booking
import ./layout { Shell }
import ./time_picker { TimePicker }
import ./wording { date_and_time, own_zone }

view MoveScreen(id: Text) at "/calls/{id}/move" in Shell {
  live listed = await Server.appointments.one(id)
  live openings = await Server.booking.openings_for_move(id)
  live decision = calls.deciding_on(@listed.appointment)

  fn move_to(start: Moment) {
    question: Text = "Move your call to {date_and_time(start, :full)}?"
    if await dialog.confirm(question, detail: "You may get a different host.", accept: "Move it") {
      await Server.booking.move(@decision.seen, start)
      router.return_to("/calls/{id}")
    }
  }

  <title>"Move your call"</title>
  <main class="flow">
    <header>
      <hgroup>
        <h1>"Move your call"</h1>
        <p>"It's now on {date_and_time(@listed.appointment.start, :full)}, {own_zone()}."</p>
      </hgroup>
      <a class="button" href="/calls/{id}">"Back to the call"</a>
    </header>
    if @listed.allowed.has(:move) {
      <div class="card"><TimePicker openings={@openings} on.pick={await move_to(value)}/></div>
    } else {
      <p class="empty">"This call can't be moved."</p>
    }
  </main>
}
