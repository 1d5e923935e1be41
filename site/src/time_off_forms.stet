// Entering and ending time off, which a host does on My hours and a manager on Time off.
import calls { Seen }
import time { Date }
import extra/data_table { column }
import widgets/dialog
import widgets/toasts
import ../../src/time_off { Preview, TimeOff }
import ./layout { Field }
import ./wording { date_and_time, days_in_words, own_zone }

// `children` has to draw a field named host_id.
pub view TimeOffForm(children: view()) {
  // This doesn't follow other people's changes, so what's confirmed is what was read.
  var shown: Preview? = none
  var is_second_look = false

  // This starts the form afresh once its time off is saved.
  var saved_count = 0

  fn show_preview(wanted: TimeOff) {
    @shown = await Server.time_off.preview(wanted)
    @is_second_look = false
  }

  fn confirm(preview: Preview) {
    canceled = preview.calls.filter(call => call.will_be_canceled).map(call => call.id)
    await Server.time_off.confirm(preview.time_off, canceled) catch refusal {
      if refusal.code != "cancels_more" { fail refusal }
      @shown = await Server.time_off.preview(preview.time_off)
      @is_second_look = true
      return
    }

    @shown = none
    @saved_count += 1
    toasts.show("The time off is saved.", kind: :success)
  }

  <form class="enter" key={@saved_count} on.submit={await show_preview(form)}>
    <div class="fields">
      children()
      <Field label="First day" name="first" type="date" required/>
      <Field label="Last day" name="last" type="date" required/>
    </div>
    <footer><button>"Preview time off"</button></footer>
  </form>
  if @shown is some(preview) {
    <PreviewDialog
      preview={preview}
      is_second_look={@is_second_look}
      on.confirm={await confirm(preview)}
      on.close={@shown = none}
    />
  }
}

view PreviewDialog(preview: Preview, is_second_look: Bool, on.confirm, on.close) {
  live canceled = preview.calls.count(call => call.will_be_canceled)

  <dialog.Dialog class="preview" aria-label="Preview of time off" on.close={on.close()}>
    <form on.submit={await on.confirm()}>
      <hgroup>
        <h2>"Time off for {preview.host}"</h2>
        <p>{days_in_words(preview.time_off.first, preview.time_off.last)}</p>
      </hgroup>
      if is_second_look {
        <p class="alert warning" role="alert">
          "Nothing was saved, since that would now cancel a call that wasn't shown as canceled. Here is the new preview."
        </p>
      }
      <dl class="stats">
        <div><dt>"Going to a colleague"</dt><dd>{preview.calls.size - @canceled}</dd></div>
        <div><dt>"To be canceled"</dt><dd>{@canceled}</dd></div>
      </dl>
      if preview.calls.is_empty() {
        <p class="muted">"There are no calls to come on those days."</p>
      } else {
        <CallTable preview={preview}/>
      }
      <footer>
        <button type="button" autofocus on.click={on.close()}>"Go back"</button>
        <button class={if @canceled > 0 { "danger" } else { "primary" }}>
          "Confirm time off"
        </button>
      </footer>
    </form>
  </dialog.Dialog>
}

view CallTable(preview: Preview) {
  live columns = [
    column("start", "When ({own_zone()})", sortable: false),
    column("customer", "Customer", sortable: false),
    column("will_be_canceled", "What happens", sortable: false),
  ]
  live table = data_table.table(preview.calls, call => call.id, @columns, is_paged: false)

  <data_table.Table table={@table} label="Calls on those days" style.max-height="45vh">
    view cell(call, field) {
      match field {
        "start" => "{date_and_time(call.start)}"
        "customer" => "{call.customer}"
        _ if call.will_be_canceled => <span class="badge danger">"Will be canceled"</span>
        else => <span class="badge">"Goes to a colleague"</span>
      }
    }
  </data_table.Table>
}

pub view EndDialog(title: Str, time_off: TimeOff, today: Date, on.close) {
  <dialog.Dialog aria-label="End time off early" on.close={on.close()}>
    <form
      on.submit={
        // allow(unchecked-edit): It's a copy from when the dialog opened, which no refresh changes.
        await Server.time_off.end(Seen.of(time_off), form)
        toasts.show("The time off has been ended early.", kind: :success)
        on.close()
      }
    >
      <hgroup><h2>{title}</h2><p>{days_in_words(time_off.first, time_off.last)}</p></hgroup>
      <Field
        label="First day back"
        hint="The hours that were set aside come back from that day on. Calls stay as they are."
        name="back"
        type="date"
        value={max(today, time_off.first)}
        required
        autofocus
      />
      <footer>
        <button type="button" on.click={on.close()}>"Cancel"</button>
        <button class="primary">"End time off"</button>
      </footer>
    </form>
  </dialog.Dialog>
}
