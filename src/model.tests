// A plain version of the app, written from SPEC.md and NOTES.md, for main.tests to compare it with.
// It keeps only what people have entered, works out the rest each time, and calls none of the app.

// A day of March and an hour, on the team's clock.
pub data When { day: Int, hour: Int }

// `start` and `Model.now` count hours of UTC, where 24 is the beginning of March 1.
pub data ModelCall {
  id: Text,
  customer: Int,
  host: Int,
  when: When,
  start: Int,
  is_canceled: Bool = false,
  undoable_in: Int? = none,  // the hour in which its customer canceled it
}

pub data Entry { host: Int, day: Int, hours: List<Int> }
pub data Leave { host: Int, first: Int, last: Int }
pub data Weighing { host: Int, first_day: Int, weight: Int }
pub data Limiting { host: Int, first_day: Int, limit: Int }

pub data Model {
  now: Int = 24 + 9,     // It's always just after the hour.
  hours_ahead: Int = 0,  // of UTC, in the team's time zone
  notice: Int = 0,
  cap: Int? = none,
  entries: List<Entry> = [],  // in the order in which they were made
  weighings: List<Weighing> = [],
  limitings: List<Limiting> = [],
  calls: List<ModelCall> = [],
  leaves: List<Leave> = [],
  set_aside: List<Entry> = [],
}

// Every total of three weights up to 3 divides this, so nothing is rounded.
pub const parts = 2_520

pub fn Model.today(self) -> Int { (@now + @hours_ahead) / 24 }

pub fn Model.start_of(self, when: When) -> Int { when.day * 24 + when.hour - @hours_ahead }

pub fn Model.hours_of(self, host: Int, day: Int) -> List<Int> {
  @entries.first_where(it => it.host == host and it.day == day)?.hours else []
}

pub fn Model.is_off(self, host: Int, day: Int) -> Bool {
  @leaves.any(it => it.host == host and it.first <= day <= it.last)
}

pub fn Model.leaves_to_come(self) -> List<Leave> {
  @leaves.filter(it => it.last >= @today()).sorted_by(it => (it.first, it.last, it.host))
}

pub fn Model.hosted_by(self, host: Int) -> List<ModelCall> {
  @calls.filter(it => not it.is_canceled and it.host == host)
}

pub fn Model.booked_hours(self, host: Int, day: Int) -> List<Int> {
  @hosted_by(host).filter(it => it.when.day == day).map(it => it.when.hour).sorted()
}

pub fn Model.weight(self, host: Int, day: Int) -> Int {
  @weighings.last_where(it => it.host == host and it.first_day <= day)?.weight else 1
}

fn Model.limit(self, host: Int, day: Int) -> Int {
  @limitings.last_where(it => it.host == host and it.first_day <= day)?.limit else 4
}

fn Model.working(self, day: Int) -> List<Int> {
  @entries.filter(it => it.day == day).map(it => it.host)
}

fn Model.calls_on(self, day: Int) -> List<ModelCall> {
  @calls.filter(it => not it.is_canceled and it.when.day == day)
}

fn Model.room(self, host: Int, day: Int) -> Int {
  calls = @calls_on(day)
  limit = max(@limit(host, day), calls.count(it => it.host == host))
  min(limit, @hours_of(host, day).count(hour => calls.any(it => it.when.hour == hour)))
}

// The host's part when these calls are divided among these hosts.
fn Model.part(self, host: Int, day: Int, calls: Int, hosts: [Int]) -> Int {
  weight = hosts.sum(it => @weight(it, day))
  over = hosts.filter(it => parts * calls * @weight(it, day) / weight > parts * @room(it, day))
  if over.is_empty() { return parts * calls * @weight(host, day) / weight }
  if over.has(host) { return parts * @room(host, day) }
  @part(host, day, calls - over.sum(it => @room(it, day)), hosts.filter(it => not over.has(it)))
}

pub fn Model.target(self, host: Int) -> Int {
  @entries
    .filter(it => it.host == host)
    .sum(it => @part(host, it.day, @calls_on(it.day).size, @working(it.day)))
}

// The sort is stable, so the last ties go by the order of the entries.
fn Model.next_host(self, when: When, excused: Int? = none) -> Int? {
  free = @working(when.day).filter(host => {
    booked = @booked_hours(host, when.day)
    excused != host
      and @hours_of(host, when.day).has(when.hour)
      and not booked.has(when.hour)
      and booked.size < @limit(host, when.day)
  })

  line = free.sorted_by(
    host => (@hosted_by(host).size * parts - @target(host), -@weight(host, when.day))
  )
  line.first()
}

pub fn Model.openings(self) -> List<When> {
  var found = List<When>()
  for day in @today()..=31 {
    if @working(day).is_empty() { continue }
    for hour in 0..24 {
      when = When { day, hour }
      if @start_of(when) > @now + @notice and @next_host(when) is not none { found.push(when) }
    }
  }

  found
}

pub fn Model.without(self, call: Int) -> Model {
  var rest = copy self
  rest.calls[call].is_canceled = true
  rest
}

pub fn Model.is_to_come(self, call: Int) -> Bool {
  not @calls[call].is_canceled and @calls[call].start > @now
}

fn Model.may_ask_for(self, customer: Int, when: When) -> Bool {
  start = @start_of(when)
  start > @now + @notice and not @has_call_at(customer, start)
}

fn Model.has_call_at(self, customer: Int, start: Int) -> Bool {
  @calls.any(it => not it.is_canceled and it.customer == customer and it.start == start)
}

fn Model.is_at_cap(self, customer: Int) -> Bool {
  upcoming = @calls.count(it => it.customer == customer and not it.is_canceled and it.start > @now)
  @cap is some(cap) and upcoming >= cap
}

// ## Changes, which return false if they're refused

pub fn Model.book(edit self, id: Str, customer: Int, when: When) -> Bool {
  if @is_at_cap(customer) or not @may_ask_for(customer, when) { return false }
  host = @next_host(when) else return false
  @calls.push(ModelCall { id, customer, host, when, start: @start_of(when) })
  true
}

pub fn Model.cancel(edit self, call: Int, is_by_customer: Bool = false) -> Bool {
  if not @is_to_come(call) { return false }
  @calls[call].is_canceled = true
  @calls[call].undoable_in = if is_by_customer { @now } else { none }
  true
}

// Time passes only by whole hours, so the 15 minutes last until it next does.
pub fn Model.may_undo(self, call: Int) -> Bool {
  @calls[call].is_canceled and @calls[call].undoable_in == @now
}

pub fn Model.undo(edit self, call: Int) -> Bool {
  ModelCall { customer, start, .. } = copy @calls[call]
  if not @may_undo(call) or @is_at_cap(customer) or @has_call_at(customer, start) { return false }
  when = When { day: (start + @hours_ahead) / 24, hour: (start + @hours_ahead) % 24 }
  host = @next_host(when) else return false
  @calls[call] = ModelCall { ..@calls[call], host, when, is_canceled: false }
  true
}

pub fn Model.move(edit self, call: Int, when: When) -> Bool {
  if not @is_to_come(call) or not @may_ask_for(@calls[call].customer, when) { return false }
  host = @without(call).next_host(when) else return false
  @calls[call] = ModelCall { ..@calls[call], host, when, start: @start_of(when) }
  true
}

pub fn Model.hand_over(edit self, call: Int) -> Bool {
  if not @is_to_come(call) { return false }
  host = @without(call).next_host(@calls[call].when, excused: @calls[call].host) else return false
  @calls[call].host = host
  true
}

pub fn Model.work(edit self, host: Int, day: Int, hours: [Int]) -> Bool {
  if @is_off(host, day) {
    if day < @today() or not hours.is_empty() { return false }
    @set_aside.retain(it => it.host != host or it.day != day)
    return true
  }

  if day < @today() or @booked_hours(host, day).any(hour => not hours.has(hour)) { return false }
  saved =
    hours.filter(hour => @start_of(When { day, hour }) > @now or @hours_of(host, day).has(hour))
  if saved.is_empty() and not hours.is_empty() { return false }
  if @entries.find_where(it => it.host == host and it.day == day) is some(place) {
    @entries[place].hours = saved
  } else {
    @entries.push(Entry { host, day, hours: saved })
  }

  @entries.retain(it => not it.hours.is_empty())
  true
}

pub fn Model.weigh(edit self, host: Int, weight: Int) {
  @weighings.push(Weighing { host, first_day: @today(), weight })
}

pub fn Model.set_limit(edit self, host: Int, limit: Int) -> Bool {
  if @entries.any(it => it.day > @today() and @booked_hours(host, it.day).size > limit) {
    return false
  }

  @limitings.push(Limiting { host, first_day: @today(), limit })
  true
}

pub fn Model.configure(edit self, hours_ahead: Int, notice: Int) -> Bool {
  new_today = (@now + hours_ahead) / 24
  if hours_ahead != @hours_ahead and @calls.any(it => not it.is_canceled and it.start >= @now) {
    return false
  }

  if @entries.any(it => new_today <= it.day < @today()) { return false }
  (@hours_ahead, @notice) = (hours_ahead, notice)

  // A day that comes back has no hours yet, so it gets the latest weights and limits.
  for edit weighing in @weighings { weighing.first_day = min(weighing.first_day, new_today) }
  for edit limiting in @limitings { limiting.first_day = min(limiting.first_day, new_today) }
  true
}

pub fn Model.remove_host(edit self, host: Int) {
  for call in @soonest_first() {
    if @calls[call].host == host and not @hand_over(call) { _ = @cancel(call) }
  }

  for leave in @leaves_to_come().filter(it => it.host == host) { @cut_short(leave, @today()) }
  @set_aside.retain(it => it.host != host)
  for day in @today()..=31 { _ = @work(host, day, @booked_hours(host, day)) }
}

fn Model.soonest_first(self) -> List<Int> {
  List.filled_by(@calls.size, call => Int(call)).sorted_by(call => @calls[call].start)
}

// Returns the id of each call that it deals with, and whether that's canceled.
pub fn Model.take_off(edit self, leave: Leave) -> List<(Text, Bool)>? {
  Leave { host, first, last } = leave
  overlaps = @leaves.any(it => it.host == host and it.first <= last and first <= it.last)
  if first < @today() or last < first or overlaps { return none }

  var outcomes = List<(Text, Bool)>()
  for call in @soonest_first() {
    if @calls[call].host == host and first <= @calls[call].when.day <= last and @is_to_come(call) {
      if not @hand_over(call) { _ = @cancel(call) }
      outcomes.push((@calls[call].id, @calls[call].is_canceled))
    }
  }

  for day in first..=last {
    @set_aside.push(Entry { host, day, hours: @hours_of(host, day) })
    _ = @work(host, day, @booked_hours(host, day))
  }

  @leaves.push(leave)
  outcomes
}

pub fn Model.come_back(edit self, leave: Leave, back: Int) -> Bool {
  if back < @today() or back < leave.first or back > leave.last { return false }
  @cut_short(leave, back)
  for day in back..=leave.last {
    aside = @set_aside.last_where(it => it.host == leave.host and it.day == day)?.hours else []
    kept = @hours_of(leave.host, day)
    returning = aside.filter(hour => @start_of(When { day, hour }) > @now and not kept.has(hour))
    _ = @work(leave.host, day, (kept + returning).sorted())
  }

  true
}

fn Model.cut_short(edit self, leave: Leave, back: Int) {
  @leaves.retain(it => it != leave)
  if leave.first < back { @leaves.push(Leave { ..leave, last: back - 1 }) }
}

pub fn Model.remove_customer(edit self, customer: Int) {
  for call in 0..@calls.size {
    if @calls[call].customer == customer { _ = @cancel(call) }
  }
}
