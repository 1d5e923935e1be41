// Everyone's current and coming time off. Only a manager sees it.
import fields
import locale
import text_search
import time { Date }
import extra/data_table { column, DataTable }
import widgets/combobox
import ../../src/time_off { Absence, Colleague, TimeOff }
import ./layout { Shell }
import ./time_off_forms { EndDialog, TimeOffForm }
import ./wording { days_in_words, zone_label }

view TimeOffScreen() at "/time-off" in Shell {
  live overview = await Server.time_off.everyone()

  <title>"Time off"</title>
  <main class="flow">
    <hgroup>
      <h1>"Time off"</h1>
      <p>
        "Take a host out of the calendar, and have colleagues cover their calls. Days are in {zone_label(@overview.time_zone)} time."
      </p>
    </hgroup>
    <div class="card"><TimeOffForm><HostField hosts={@overview.hosts}/></TimeOffForm></div>
    <AbsenceTable absences={@overview.absences} today={@overview.today}/>
  </main>
}

view HostField(hosts: List<Colleague>) {
  var search = ""
  live options = hosts.map(host => combobox.Option { value: host.id, label: label(host, hosts) })

  <div>
    <label>
      "Host"
      <combobox.SearchableSelect
        name="host_id"
        aria-label="Host"
        placeholder="Type a name"
        style.width="100%"
        options={@options.filter(option => text_search.contains(option.label, @search))}
        on.search={@search = value}
        required
      />
    </label>
  </div>
}

// The field goes by its label, so that has to tell namesakes apart.
fn label(host: Colleague, hosts: [Colleague]) -> Text {
  has_namesake = hosts.count(it => it.name.lower_ascii() == host.name.lower_ascii()) > 1
  if has_namesake { "{host.name} ({host.email})" } else { host.name }
}

data Row { host: Text, host_id: Text, first: Date, last: Date }

Row is fields.Fields

view AbsenceTable(absences: List<Absence>, today: Date) {
  var ending: Row? = none
  live columns = [
    column("host", "Host", filter: true),
    column("first", "From"),
    column("last", "Through"),
    data_table.Column { ..data_table.actions_column("Actions"), width: 104 },
  ]
  live rows = absences.map(it => Row {
    host: it.host,
    host_id: it.time_off.host_id,
    first: it.time_off.first,
    last: it.time_off.last,
  })

  live table = data_table.table(@rows, row => "{row.host_id} {row.first}", @columns)

  <DataTable table={@table} label="Current and coming time off" empty="Nobody has time off coming.">
    view cell(row, field) {
      match field {
        "first" => "{locale.date(row.first)}"
        "last" => "{locale.date(row.last)}"
        "actions" => <button
          class="small"
          aria-label="End early: {row.host}, {days_in_words(row.first, row.last)}"
          on.click={@ending = row}
        >
          "End early"
        </button>
        else => "{@table.cell_text(row, field)}"
      }
    }
  </DataTable>
  if @ending is some(row) {
    <EndDialog
      title="End {row.host}'s time off early"
      time_off={TimeOff { host_id: row.host_id, first: row.first, last: row.last }}
      today={today}
      on.close={@ending = none}
    />
  }
}
