// Where a host says when they work: they select days, and then give those their hours.
import calls { Seen }
import locale
import time { Date }
import widgets/toasts
import ../../share/ranges { Hour }
import ../../src/hours { DayHours, Workday }
import ../../src/preferences
import ../../src/time_off { Own, TimeOff }
import ./calendar { Calendar }
import ./layout { Shell }
import ./preferences_form { PreferencesForm }
import ./time_off_forms { EndDialog, TimeOffForm }
import ./wording { days_in_words, stretches, zone_label }

view HoursScreen() at "/hours" in Shell {
  live schedule = await Server.hours.mine()
  live saved = await Server.preferences.mine()
  live own = await Server.time_off.mine()
  var month = @schedule.today.year_month()
  var selected: List<Date> = []
  var chosen_hours: List<Hour> = [9, 10, 11, 12, 13, 14, 15, 16]

  fn workday(date: Date) -> Workday? { @schedule.days.first_where(day => day.date == date) }

  fn is_off(date: Date) -> Bool { @schedule.days_off.has(date) }

  fn can_change(date: Date) -> Bool { @schedule.today <= date <= @schedule.last_date }

  // The first day to be selected brings its hours along, to be edited or copied to other days.
  fn toggle(date: Date) {
    if @selected.has(date) { return @selected.retain(other => other != date) }
    if @selected.is_empty() and workday(date) is some(day) { @chosen_hours = day.hours }
    @selected.push(date)
  }

  fn have_all_begun(hours: List<Hour>) -> Bool {
    now = Clock.now()
    not hours.is_empty()
      and not @schedule.left_today.any(((hour, start)) => hours.has(hour) and start > now)
  }

  fn select_weekdays() {
    dates = @month.first_day().through(@month.last_day())
    @selected = dates.filter(date => date.weekday() <= 5 and can_change(date) and not is_off(date))
    if have_all_begun(@chosen_hours) { @selected.retain(date => date != @schedule.today) }
  }

  fn save(new_hours: List<Hour>) {
    seen = @selected.map(date => DayHours { date, hours: workday(date)?.hours else [] })

    // allow(unchecked-edit): This changes with each day that they select, and the calendar shows it.
    await Server.hours.set(Seen.of(seen), new_hours)
    @selected.retain(date => not seen.any(day => day.date == date))
    toasts.show("Saved {seen.size.with_noun("day", "days")}.", kind: :success)
  }

  <title>"My hours"</title>
  <main class="flow">
    <hgroup>
      <h1>"My hours"</h1>
      <p>
        "Select days, and then the hours that you work. Days away never leave you calls to catch up on."
      </p>
    </hgroup>
    <div class="planner">
      <div class="card stack">
        <Calendar
          month={@month}
          first={@schedule.today}
          last={@schedule.last_date}
          on.turn={@month = value}
        >
          view day(date) {
            <DayTile
              date={date}
              workday={workday(date)}
              is_off={is_off(date)}
              aria-pressed={@selected.has(date)}
              disabled={not can_change(date)}
              on.click={toggle(date)}
            />
          }
        </Calendar>
        <div class="row">
          <button class="small" on.click={select_weekdays()}>"Select weekdays"</button>
          <button class="small ghost" disabled={@selected.is_empty()} on.click={@selected = []}>
            "Clear selection"
          </button>
        </div>
      </div>
      <div class="stack">
        <HoursEditor
          dates={@selected}
          time_zone={@schedule.time_zone}
          chosen={edit @chosen_hours}
          on.save={await save(value)}
        />
        <PreferencesForm saved={@saved}/>
      </div>
      <OwnTimeOff own={@own}/>
    </div>
  </main>
}

view DayTile(date: Date, workday: Workday?, is_off: Bool, ...button) {
  <button
    class="plain day"
    class.works={workday is not none and not is_off}
    class.off={is_off}
    aria-label={locale.date(date, :full)}
    aria-describedby="day-{date.day}"
    ...
  >
    <b>{date.day}</b>
    <span id="day-{date.day}">
      if is_off { <small class="time-off">"Time off"</small> }
      if workday is some(day) {
        for stretch in stretches(day.hours) { <small class="stretch">{stretch}</small> }
        if not day.booked.is_empty() {
          <small class="load">
            "{day.booked.size}/{day.limit}"<span class="wide-only">" calls"</span>
          </small>
        }
      } else if not is_off {
        <small class="sr-only">"Away"</small>
      }
    </span>
  </button>
}

view HoursEditor(dates: List<Date>, time_zone: Str, edit chosen: List<Hour>, on.save: List<Hour>) {
  fn toggle(hour: Hour) {
    if @chosen.has(hour) { @chosen.retain(other => other != hour) } else { @chosen.push(hour) }
    @chosen.sort()
  }

  <div class="card stack">
    <hgroup>
      <h2>
        match dates {
          [] => "No days selected"
          [only] => "{locale.date(only, :full)}"
          else => "{dates.size} days selected"
        }
      </h2>
      <p>"When can a call begin? ({zone_label(time_zone)} time)"</p>
    </hgroup>
    <div class="hours" role="group" aria-label="Hours">
      for hour in 0..24 {
        <button class="choice" aria-pressed={@chosen.has(Hour(hour))} on.click={toggle(hour)}>
          "{hour}:00"
        </button>
      }
    </div>
    <div class="row">
      <button
        class="primary"
        disabled={dates.is_empty() or @chosen.is_empty()}
        on.click={await on.save(@chosen)}
      >
        "Save hours"
      </button>
      <button disabled={dates.is_empty()} on.click={await on.save([])}>"Mark as away"</button>
    </div>
  </div>
}

view OwnTimeOff(own: Own) {
  var ending: TimeOff? = none

  <div class="card stack absences">
    <hgroup>
      <h2>"Your time off"</h2>
      <p>"Your hours on those days are set aside, and colleagues take the calls that they can."</p>
    </hgroup>
    if not own.time_off.is_empty() {
      <ul class="list">
        for absence in own.time_off key absence.first.day_number() {
          days = days_in_words(absence.first, absence.last)
          <li>
            <div>{days}</div>
            <button class="small" aria-label="End early: {days}" on.click={@ending = absence}>
              "End early"
            </button>
          </li>
        }
      </ul>
    }
    <TimeOffForm><input type="hidden" name="host_id" value={own.host_id}/></TimeOffForm>
  </div>
  if @ending is some(absence) {
    <EndDialog
      title="End your time off early"
      time_off={absence}
      today={own.today}
      on.close={@ending = none}
    />
  }
}
