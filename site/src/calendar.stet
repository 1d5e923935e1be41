// A month of days, each of which the caller draws.
import icons { Icon }
import locale
import time { Date, YearMonth }

// The arrows reach the months from `first` to `last`.
pub view Calendar(month: YearMonth, first: Date, last: Date, on.turn: YearMonth, day: view(Date)) {
  live weekdays = List.filled_by(7, i => (locale.first_weekday() + i - 1) % 7 + 1)
  live blanks = @weekdays.find(month.first_day().weekday()) else 0

  <div class="calendar">
    <div class="row">
      <h2 aria-live="polite">{locale.date(month.first_day(), :month_and_year)}</h2>
      <button
        class="ghost icon end"
        aria-label="Previous month"
        disabled={month <= first.year_month()}
        on.click={on.turn(month.plus_months(-1) else month)}
      >
        <Icon name={icons.chevron_left}/>
      </button>
      <button
        class="ghost icon"
        aria-label="Next month"
        disabled={month >= last.year_month()}
        on.click={on.turn(month.plus_months(1) else month)}
      >
        <Icon name={icons.chevron_right}/>
      </button>
    </div>
    <div class="days">
      for weekday in @weekdays {
        <small class="weekday" aria-hidden="true">
          {locale.weekday_name(weekday, short: true)}
        </small>
      }
      for _ in 0..@blanks { <span></span> }
      for date in month.first_day().through(month.last_day()) key date.day_number() { day(date) }
    </div>
  </div>
}
