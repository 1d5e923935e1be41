// One call, and what its customer, its host or a manager can do with it.
import browser
import calls
import icons { Icon }
import locale
import router
import widgets/dialog
import widgets/toasts
import ../../src/appointments { Listed }
import ../../src/booking
import ./calendar_file { calendar_file }
import ./layout { Shell }
import ./wording { call_hours, own_zone }

view CallScreen(id: Text) at "/calls/{id}" in Shell {
  live listed = await Server.appointments.one(id)
  live call = @listed.appointment
  live heading = if @listed.is_own_booking {
    "Your call with {@call.host}"
  } else {
    "Call with {@listed.customer}"
  }

  <title>{@heading}</title>
  <main class="flow narrow">
    <header>
      <h1>{@heading}</h1>
      if @call.is_canceled {
        <span class="badge danger">"Canceled"</span>
      } else {
        <span class="badge success"><Icon name={icons.check}/>"Confirmed"</span>
      }
    </header>
    <Facts listed={@listed}/>
    <Actions listed={@listed} heading={@heading}/>
  </main>
}

view Facts(listed: Listed) {
  live call = listed.appointment

  <dl class="card facts">
    <dt>"Date"</dt>
    <dd>{locale.moment_date(@call.start, :full)}</dd>
    <dt>"Time"</dt>
    <dd>"{call_hours(@call.start)}, {own_zone()}"</dd>
    <dt>"Host"</dt>
    <dd>{@call.host}</dd>
    if not listed.is_own_booking {
      <dt>"Customer"</dt>
      <dd>"{listed.customer} ({listed.customer_email})"</dd>
    }
    if not listed.meeting_link.is_empty() {
      <dt>"Join at"</dt>
      <dd>
        <a href={safe_href(listed.meeting_link)} target="_blank" rel="noreferrer">
          {listed.meeting_link}
        </a>
      </dd>
    } else if listed.is_own_booking and not listed.allowed.is_empty() {
      <dt>"To join"</dt>
      <dd>"{@call.host} will contact you at {listed.customer_email}."</dd>
    }
    if not listed.topic.is_blank() {
      <dt>"Topic"</dt>
      <dd>{listed.topic}</dd>
    }
  </dl>
}

view Actions(listed: Listed, heading: Str) {
  live decision = calls.deciding_on(listed.appointment)

  fn cancel() {
    if await dialog.confirm(
      "Cancel this call?",
      detail: "Its hour will be offered to others.",
      accept: "Yes, cancel it",
      decline: "Keep it",
      is_destructive: true,
    ) {
      await Server.appointments.cancel(@decision.seen)
    }
  }

  fn hand_over() {
    detail = "It goes to the free colleague who is furthest below their share."
    if await dialog.confirm("Hand this call over?", detail: detail, accept: "Yes, hand it over") {
      new_host = await Server.appointments.hand_over(@decision.seen)
      toasts.show("{new_host} will take the call.", kind: :success)
      router.replace("/calls")
    }
  }

  fn download() {
    call = listed.appointment
    text = calendar_file(call.id, call.start, heading, listed.meeting_link, Clock.now())
    Files.download(File([text], "call.ics"))
  }

  <div class="row">
    if not listed.allowed.is_empty() {
      <button class="primary" on.click={download()}>
        <Icon name={icons.calendar_plus}/>"Add to calendar"
      </button>
    }
    if listed.allowed.has(:move) {
      <a class="button" href="/calls/{listed.appointment.id}/move">
        <Icon name={icons.calendar_sync}/>"Move call"
      </a>
    }
    if listed.allowed.has(:hand_over) {
      <button on.click={await hand_over()}><Icon name={icons.arrow_right_left}/>"Hand over"</button>
    }
    if listed.allowed.has(:cancel) {
      <button class="ghost" on.click={await cancel()}>
        <Icon name={icons.x}/>"Cancel call"
      </button>
    }
    if listed.appointment.is_canceled and listed.is_own_booking {
      <a class="button primary" href="/">"Find another time"</a>
      <Undo listed={listed}/>
    }
  </div>
}

view Undo(listed: Listed) {
  live decision = calls.deciding_on(listed.appointment)
  var was_offered = false
  var has_run_out = false

  // Nothing is saved when the time runs out, so the server wouldn't say so.
  task count_down {
    restart on listed.time_to_undo

    time_left = listed.time_to_undo else return
    (@was_offered, @has_run_out) = (true, false)
    await sleep(time_left)
    @has_run_out = true
  }

  if listed.time_to_undo is not none and not @has_run_out {
    <button on.click={await Server.booking.undo_cancellation(@decision.seen)}>
      <Icon name={icons.undo_2}/>"Undo cancellation"
    </button>
  } else if @was_offered {
    <span class="muted" role="status">"It's too late to undo the cancellation."</span>
  }
}
