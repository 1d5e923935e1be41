// The manager's view of how calls are shared, and the weights that decide it.
import calls { Edit }
import fields
import time { Date }
import server/backend { Now, Staff, Tx }
import server/members { Member }
import ../share/ranges { Weight }
import ./account { name_of }
import ./roles
import ./rota { Day }
import ./shares { Ledger, parts_per_call, Standing }
import ./state { database, Host, State }

pub type Period = all_time | this_week | this_month | last_month

// `weight` and `daily_limit` are today's, and the rest cover the period. `difference` is how far
// the host's calls are above their target. `days_worked` includes those that are planned.
pub data Share {
  key id: Text,
  name: Text,
  is_on_team: Bool,  // false if they're disabled, or now a customer
  weight: Weight,
  daily_limit: Int,
  days_worked: Int,
  calls: Int,
  target: F64,
  difference: F64,
}

pub Share is fields.Fields

// Lists every host by name, and also any manager or former host who worked in the period.
export query by_host(_: Staff, now: Now, period: Period) -> List<Share> {
  db = database.state()
  days = days_in(db, period, db.clock(now).today)
  ledger = Ledger(days)
  workers = Set.of(days.flat_map(day => day.shifts.keys()))
  var rows = List<Share>()
  for member in database.members().list().items {
    is_enabled_host = roles.is_enabled_team_member(member) and not roles.is_manager(member.role)
    if is_enabled_host or workers.has(member.id) {
      rows.push(Share(db, shares.standing(ledger, days, member.id), member))
    }
  }

  rows.sorted_by(row => row.name.lower_ascii())
}

fn Share.new(db: State, standing: Standing, member: Member) -> Share {
  host = db.host(member.id)
  Share {
    id: member.id,
    name: name_of(db, member.id),
    is_on_team: roles.is_enabled_team_member(member),
    weight: host.weight,
    daily_limit: host.daily_limit,
    days_worked: standing.days_worked,
    calls: standing.calls,
    target: F64(standing.target) / F64(parts_per_call),
    difference: F64(-standing.shortfall()) / F64(parts_per_call),
  }
}

fn days_in(db: State, period: Period, today: Date) -> List<Day> {
  db.days.all().keys().filter(date => period.has(date, today)).map(date => db.day(date))
}

fn Period.has(self, date: Date, today: Date) -> Bool {
  match self {
    :all_time => true
    :this_week => date.monday() == today.monday()
    :this_month => date.year_month() == today.year_month()
    :last_month => date.year_month().months_until(today.year_month()) == 1
  }
}

// Earlier days keep the weight that they had, so a higher one brings no backlog with it. A host who
// is disabled can be given one too, which they have if they're enabled again.
export mutation set_weight(
  _: Staff,
  edit db: State,
  edit tx: Tx,
  host_id: Text,
  change: Edit<Weight>,
) -> Weight {
  claim if succeeds {
    db.host(host_id).weight == change.over((old db).host(host_id).weight)
  }

  if not roles.has_saved_team_role(tx, host_id) {
    fail calls.invalid("That person isn't on the team.")
  }

  host = db.host(host_id)
  weight = change.over(host.weight)
  db.put_host(host_id, Host { ..host, weight }, db.clock(tx.now).today)
  weight
}
