// The team's free hours, as a calendar and a day's times, in the reader's own time zone.
import icons { Icon }
import locale
import time { Date, YearMonth }
import ./calendar { Calendar }
import ./wording { clock_time }

pub view TimePicker(openings: List<Moment>, on.pick: Moment) {
  var now = Clock.now()
  var wanted_date: Date? = none
  var wanted_month: YearMonth? = none
  live by_date = group_by_date(openings.filter(start => start > @now))
  live dates = @by_date.keys()
  live month =
    @wanted_month else (@wanted_date else (@dates.first() else time.date(@now))).year_month()
  live shown_date = @wanted_date else @dates.first_where(date => date.year_month() == @month)

  // Nothing is saved when an hour passes, so the server wouldn't send a new list.
  task drop_passed_hours {
    loop {
      await sleep(30s)
      @now = Clock.now()
    }
  }

  if @dates.first() is some(first) and @dates.last() is some(last) {
    <div class="picker">
      <Calendar
        month={@month}
        first={first}
        last={last}
        on.turn={(@wanted_month, @wanted_date) = (value, none)}
      >
        view day(date) {
          <button
            class="plain day"
            aria-label={locale.date(date, :full)}
            aria-pressed={@shown_date == date}
            disabled={not @by_date.has(date)}
            on.click={@wanted_date = date}
          >
            {date.day}
          </button>
        }
      </Calendar>
      if @shown_date is some(date) {
        <Times date={date} starts={@by_date.get(date) else []} on.pick={await on.pick(value)}/>
      } else {
        <p class="muted">"There are no free times this month."</p>
      }
    </div>
  } else {
    <div class="empty">
      <Icon name={icons.calendar_x}/>
      <p>"There are no free times right now. Please check back soon."</p>
    </div>
  }
}

view Times(date: Date, starts: List<Moment>, on.pick: Moment) {
  <div class="times">
    <h2>"{locale.date(date, :weekday)}, {locale.date(date, :month_and_day)}"</h2>
    if starts.is_empty() { <p class="muted">"This day has no free times left."</p> }
    <div class="starts">
      for start in starts key start.ms() {
        <button on.click={await on.pick(start)}>{clock_time(start)}</button>
      }
    </div>
  </div>
}

fn group_by_date(starts: [Moment]) -> Map<Date, List<Moment>> {
  var groups = Map<Date, List<Moment>>()
  for start in starts {
    groups.get_or_insert(locale.local_date(start) else time.date(start), []).push(start)
  }

  groups
}
