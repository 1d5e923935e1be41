// What each host decides about their own calls.
import calls { Edit }
import time { Date }
import server/backend { Tx, User }
import ../share/ranges { DailyLimit }
import ./access
import ./state { Host, MeetingLink, State }
import ./team_clock { date_in_words }

pub data Preferences { daily_limit: DailyLimit, meeting_link: MeetingLink }

fn Preferences.new(host: Host) -> Preferences {
  Preferences { daily_limit: host.daily_limit, meeting_link: host.meeting_link }
}

export query mine(user: User, db: State) -> Preferences { Preferences(access.own_host(db, user)) }

export mutation save(
  user: User,
  edit db: State,
  edit tx: Tx,
  change: Edit<Preferences>,
) -> Preferences {
  claim if succeeds {
    db.host(tx.user_id).daily_limit
      == change.over(Preferences((old db).host(tx.user_id))).daily_limit
  }

  // A new limit leaves no later day with more calls than that.
  claim if succeeds and db.host(tx.user_id).daily_limit != (old db).host(tx.user_id).daily_limit {
    every date: Date {
      if date > db.clock(tx.now).today and (old db).shift_on(date, tx.user_id) is some(shift) {
        shift.calls.size <= db.host(tx.user_id).daily_limit
      }
    }
  }

  access.check_on_team(user)
  saved = db.host(tx.user_id)
  Preferences { daily_limit, meeting_link } = change.over(Preferences(saved))
  today = db.clock(tx.now).today
  if daily_limit != saved.daily_limit { check_limit(db, tx.user_id, daily_limit, today) }
  db.put_host(tx.user_id, Host { ..saved, daily_limit, meeting_link }, today)
  Preferences { daily_limit, meeting_link }
}

// Today's calls may already have happened, so they don't stand in the way of a lower limit.
fn check_limit(db: State, host_id: Str, limit: DailyLimit, today: Date) {
  claim if succeeds {
    every date: Date {
      if date > today and db.shift_on(date, host_id) is some(shift) { shift.calls.size <= limit }
    }
  }

  for (date, shift) in db.shifts_from(host_id, today) {
    booked = shift.calls.size
    if booked > limit and date > today {
      message: Text = "You have {booked} calls on {date_in_words(date)}. Hand some over first."
      fail calls.invalid(message, field: "daily_limit")
    }
  }
}
