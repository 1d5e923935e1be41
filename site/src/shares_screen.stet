// The manager's chart, and the weights behind it.
import editing { Draft }
import icons { Icon }
import locale
import extra/data_table { column }
import widgets/dialog
import widgets/tabs
import ../../src/report { Period, Share }
import ./layout { Field, Shell }
import ./shares_chart { SharesChart }

table period_label(period: Period) -> Str {
  :all_time   => "All time"
  :this_week  => "This week"
  :this_month => "This month"
  :last_month => "Last month"
}

view SharesScreen(edit period: Period = :all_time) at "/shares" in Shell {
  live shares = await Server.report.by_host(@period)

  <title>"Shares"</title>
  <main class="flow">
    <hgroup>
      <h1>"Shares"</h1>
      <p>
        "Each day's calls, past or upcoming, are divided by weight among the hosts who work that day, "
        "but nobody's part is more than their daily limit, or than the number of their hours in which the team has a call. "
        "The others share the rest, and a new call goes to the free host who is furthest below their all-time target."
      </p>
    </hgroup>
    <tabs.Tabs
      id="periods"
      aria-label="Period"
      items={Period.all}
      selected={@period}
      on.select={@period = value}
    >
      view label(choice) { {period_label(choice)} }
    </tabs.Tabs>
    <tabs.Panel id="periods" class="stack">
      if @shares.is_empty() {
        <div class="empty">
          <Icon name={icons.users}/>
          <p>"There are no hosts to show."</p>
          <a class="button primary" href="/people">"Invite a host"</a>
        </div>
      } else {
        <SharesChart shares={@shares}/>
        <HostTable shares={@shares}/>
      }
    </tabs.Panel>
  </main>
}

view HostTable(shares: List<Share>) {
  var editing_id: Text? = none
  live columns = [
    column("name", "Host"),
    column("weight", "Weight"),
    column("daily_limit", "Daily limit"),
    column("days_worked", "Days worked or planned"),
    column("calls", "Calls"),
    column("target", "Target"),
  ]
  live table = data_table.table(shares, share => share.id, @columns, is_paged: false)

  <data_table.Table table={@table} label="Hosts" style.max-height="60rem">
    view cell(share, field) {
      match field {
        "name" if not share.is_on_team => "{share.name} (has left)"
        "weight" if share.is_on_team => <button
          class="small"
          aria-label="Change {share.name}'s weight from {share.weight}"
          on.click={@editing_id = share.id}
        >
          <Icon name={icons.pencil}/>{share.weight}
        </button>
        "target" => "{locale.number(share.target, decimals: 1)}"
        else => "{@table.cell_text(share, field)}"
      }
    }
  </data_table.Table>
  if shares.first_where(share => @editing_id == share.id) is some(share) {
    <WeightDialog share={share} on.close={@editing_id = none}/>
  }
}

view WeightDialog(share: Share, on.close) {
  var draft = Draft.of(share.weight)

  <dialog.Dialog aria-label="Change a weight" on.close={on.close()}>
    <form
      edits={edit @draft}
      key={share.id}
      on.submit={
        await Server.report.set_weight(share.id, form)
        on.close()
      }
    >
      <h2>"{share.name}'s share"</h2>
      <Field
        label="Weight"
        hint="A host with 2 gets twice the calls of one with 1, if they have room for them. It counts from today."
        inputmode="numeric"
        value={edit @draft}
        required
        autofocus
      />
      <footer>
        <button type="button" on.click={on.close()}>"Cancel"</button>
        <button class="primary">"Save"</button>
      </footer>
    </form>
  </dialog.Dialog>
}
