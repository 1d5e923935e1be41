// Every call that the team has, a month at a time. Only a manager sees it.
import fields
import icons { Icon }
import locale
import time { Date, TimeOfDay }
import extra/data_table { column, DataTable }
import ../../share/listing { canceled_calls_in_team_list }
import ../../src/appointments { Listed }
import ../../src/team
import ./layout { Shell }
import ./wording { date_and_time, own_zone }

data Row {
  id: Text,
  start: Moment,
  customer: Text,
  host: Text,
  topic: Text,
  status: Text,
  is_canceled: Bool,
}

Row is fields.Fields

fn Row.new(listed: Listed) -> Row {
  call = listed.appointment
  status = if call.is_canceled { "Canceled" } else { "Confirmed" }
  Row {
    id: call.id,
    start: call.start,
    customer: listed.customer,
    host: call.host,
    topic: listed.topic,
    status,
    is_canceled: call.is_canceled,
  }
}

view TeamCallsScreen(edit day: Date? = none) at "/team-calls" in Shell {
  live details = await Server.team.details()
  var today = locale.local_date(Clock.now()) else time.date(Clock.now())
  live first = (@day else @today).with_day(1)
  live next = @first.plus_months(1) else @first
  live found = Server.appointments.between(midnight(@first), midnight(@next))
  live columns = [
    column("start", "When"),
    column("customer", "Customer"),
    column("host", "Host", filter: true),
    column("topic", "Topic", width: 320),
    column("status", "Status", filter: true),
  ]
  live rows = @found.map(all => all.map(listed => Row(listed)))
  live table = data_table.table(@rows, row => row.id, @columns, default_sort: "start")

  <title>"Team calls"</title>
  <main class="flow">
    <header>
      <hgroup><h1>"Team calls"</h1><p>"{@details.name}, shown in {own_zone()}."</p></hgroup>
      <div class="row">
        <button
          class="ghost icon"
          aria-label="Previous month"
          on.click={@day = @first.plus_months(-1)}
        >
          <Icon name={icons.chevron_left}/>
        </button>
        <b aria-live="polite">{locale.date(@first, :month_and_year)}</b>
        <button class="ghost icon" aria-label="Next month" on.click={@day = @next}>
          <Icon name={icons.chevron_right}/>
        </button>
      </div>
    </header>
    if @rows is some(rows) and rows.count(row => row.is_canceled) == canceled_calls_in_team_list {
      <p class="alert">
        "Only this month's first {canceled_calls_in_team_list.with_commas()} canceled calls are shown."
      </p>
    }
    <DataTable table={@table} label="Calls" empty="There are no calls this month.">
      view cell(row, field) {
        match field {
          "start" => <a class="row-link" href="/calls/{row.id}">{date_and_time(row.start)}</a>
          "status" => <span class="badge" class.success={not row.is_canceled}>{row.status}</span>
          else => "{@table.cell_text(row, field)}"
        }
      }
    </DataTable>
  </main>
}

fn midnight(date: Date) -> Moment {
  locale.moment_at(date, TimeOfDay.from_ms_since_midnight(0)) else date.start_of_day()
}
