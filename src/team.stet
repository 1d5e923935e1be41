// What the manager decides for the whole team.
import calls { Edit }
import tzdata
import server/backend { Staff, Tx }
import ./state { CallCap, NoticeHours, Settings, State, TeamName }
import ./team_clock { date_in_words, TeamClock }

// The settings as their form has them, where the time zone can be left blank.
pub data Details { name: TeamName, time_zone: Text?, notice_hours: NoticeHours, call_cap: CallCap? }

fn Details.new(saved: Settings) -> Details {
  Details {
    name: saved.name,
    time_zone: saved.time_zone,
    notice_hours: saved.notice_hours,
    call_cap: saved.call_cap,
  }
}

export query name(db: State) -> Text by anyone { db.settings.name }

export query details(_: Staff, db: State) -> Details { Details(db.settings) }

export query time_zones(_: Staff) -> List<Text> { tzdata.names() }

export mutation save(_: Staff, edit db: State, edit tx: Tx, change: Edit<Details>) -> Details {
  now = tx.now
  wanted = change.over(Details(db.settings))
  time_zone = wanted.time_zone else ""
  if tzdata.load(time_zone) is none {
    fail calls.invalid("Choose a time zone from the list.", field: "time_zone")
  }

  // A call would keep its instant, while the hour that holds it in a shift moved.
  if time_zone != db.settings.time_zone
      and db.calls.all_by(it => it.booked).after(now - 1h).count() > 0 {
    fail calls.invalid("The time zone can't change while calls are booked.", field: "time_zone")
  }

  // A day that's over has missed any later change of limit or weight, and its hosts may have left.
  new_today = TeamClock(time_zone, now).today
  if db.has_shifts_between(new_today, db.clock(now).today) {
    message: Text =
      "It's still {date_in_words(new_today)} there, which is over for the team. Try again later."
    fail calls.invalid(message, field: "time_zone")
  }

  db.settings = Settings {
    name: wanted.name,
    time_zone,
    notice_hours: wanted.notice_hours,
    call_cap: wanted.call_cap,
  }

  wanted
}
