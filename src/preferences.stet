// What each host decides about their own calls.
import calls { Edit }
import server/backend { User }
import ./access
import ./rota { DailyLimit }
import ./state { Host, MeetingLink, State }

pub data Preferences { daily_limit: DailyLimit, meeting_link: MeetingLink }

fn Preferences.new(host: Host) -> Preferences {
  Preferences { daily_limit: host.daily_limit, meeting_link: host.meeting_link }
}

export query mine(user: User, db: State) -> Preferences { Preferences(access.own_host(db, user)) }

export mutation save(user: User, edit db: State, change: Edit<Preferences>) -> Preferences {
  saved = access.own_host(db, user)
  Preferences { daily_limit, meeting_link } = change.over(Preferences(saved))
  db.hosts.put(user.id, Host { ..saved, daily_limit, meeting_link })
  Preferences { daily_limit, meeting_link }
}
