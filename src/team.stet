// What the manager decides for the whole team.
import calls { Edit }
import tzdata
import server/backend { Staff }
import ./state { NoticeHours, Settings, State, TeamName }

// The settings as their form has them, where the time zone can be left blank.
pub data Details { name: TeamName, time_zone: Text?, notice_hours: NoticeHours }

fn Details.new(saved: Settings) -> Details {
  Details { name: saved.name, time_zone: saved.time_zone, notice_hours: saved.notice_hours }
}

export query name(db: State) -> Text by anyone { db.settings.name }

export query details(_: Staff, db: State) -> Details { Details(db.settings) }

export query time_zones(_: Staff) -> List<Text> { tzdata.names() }

export mutation save(_: Staff, edit db: State, change: Edit<Details>) -> Details {
  wanted = change.over(Details(db.settings))
  time_zone = wanted.time_zone else ""
  if tzdata.load(time_zone) is none {
    fail calls.invalid("Choose a time zone from the list.", field: "time_zone")
  }

  db.settings = Settings { name: wanted.name, time_zone, notice_hours: wanted.notice_hours }
  wanted
}
