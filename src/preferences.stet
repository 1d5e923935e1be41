// What each host decides about their own calls.
import calls { Edit }
import server/backend { Tx, User }
import ./access
import ./rota { DailyLimit }
import ./state { Host, MeetingLink, State }
import ./team_clock { date_in_words }

pub data Preferences { daily_limit: DailyLimit, meeting_link: MeetingLink }

fn Preferences.new(host: Host) -> Preferences {
  Preferences { daily_limit: host.daily_limit, meeting_link: host.meeting_link }
}

export query mine(user: User, db: State) -> Preferences { Preferences(access.own_host(db, user)) }

export mutation save(
  user: User,
  edit db: State,
  edit tx: Tx,
  change: Edit<Preferences>,
) -> Preferences {
  access.check_on_team(user)
  saved = db.host(tx.user_id)
  Preferences { daily_limit, meeting_link } = change.over(Preferences(saved))
  if daily_limit != saved.daily_limit { apply_limit(edit db, tx.user_id, daily_limit, tx.now) }
  db.hosts.put(tx.user_id, Host { ..saved, daily_limit, meeting_link })
  Preferences { daily_limit, meeting_link }
}

// Today's calls may already have happened, so they don't stand in the way of a lower limit.
fn apply_limit(edit db: State, host_id: Str, limit: DailyLimit, now: Moment) {
  today = db.clock(now).today
  for (date, saved) in db.shifts_from(host_id, today) {
    booked = saved.calls.size
    if booked > limit and date > today {
      message: Text = "You have {booked} calls on {date_in_words(date)}. Hand some over first."
      fail calls.invalid(message, field: "daily_limit")
    }

    var shift = saved
    shift.set_limit(max(limit, booked))
    db.put_shift(date, host_id, shift)
  }
}
