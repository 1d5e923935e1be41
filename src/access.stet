// Who may see and do what. Queries and mutations get their rows from these functions, and don't
// test the user themselves. Those that are only for managers take `Staff` instead.
import calls
import server/backend { Tx, User }
import server/private_rows { Private }
import server/store
import ./roles
import ./state { Call, Host, State }

pub fn check_on_team(user: User) {
  if not roles.is_team_rank(user.role) {
    fail calls.forbidden("Only the team's hosts can do that.")
  }
}

pub fn own_host(db: State, user: User) -> Host {
  check_on_team(user)
  db.host(user.id)
}

// Only customers book, since someone on the team could be chosen to host their own call. This goes
// by the role from when the request began, which will do for what a page offers.
pub fn asked_as_customer(user: User) -> Bool { not roles.is_team_rank(user.role) }

const only_customers_book = "You're on the team. Only customers book calls."

// A change that books needs this, since the user may have joined the team since they asked.
pub fn check_still_customer(tx: Tx, user: User) {
  claim succeeds == (state.present_rank(tx, user.id) < 1)

  if roles.has_saved_team_role(tx, user.id) { fail calls.forbidden(only_customers_book) }
}

// A host deals with their own time off, and a manager with anyone's.
pub fn check_time_off(user: User, host_id: Str) {
  claim succeeds == (user.role >= 5 or (user.role >= 1 and user.id == host_id))

  check_on_team(user)
  if user.id != host_id and not roles.is_manager(user.role) {
    fail calls.forbidden("Only a manager can do that for someone else.")
  }
}

// ## Seeing calls

// A call that the user is allowed to see.
pub data Opened { id: Text, customer_id: Text, call: Call }

pub spec fn Opened.is_booked_in(self, db: State) -> Bool {
  identical(db.saved_call(@id), some(@call)) and not @call.is_canceled
}

// This is the only way for a query or a mutation to look inside a saved call.
pub fn read_call(user: User, stored: Private<Call>) -> Call? {
  // A customer sees only their own calls, and a host only theirs and those that they host.
  claim if user.role <= 0 { (result is not none) == (stored.owner == user.id) }
  claim if user.role < 5 and result is some(seen) {
    stored.owner == user.id or seen.host_id == user.id
  }

  saved = try stored.read(private_rows.read_as(stored.owner))
  is_its_host = roles.is_team_rank(user.role) and saved.host_id == user.id
  if stored.owner == user.id or is_its_host or roles.is_manager(user.role) { saved } else { none }
}

pub fn open(db: State, user: User, id: Str) -> Opened? {
  claim if result is some(opened) {
    opened.id == id and identical(db.saved_call(id), some(opened.call))
  }

  stored = try db.calls.get(id)
  Opened { id, customer_id: stored.owner, call: try read_call(user, stored) }
}

// Someone else's call is refused in the same way as one that doesn't exist.
pub fn call(db: State, user: User, id: Str) -> Opened {
  open(db, user, id) else fail calls.not_found("We can't find that call.")
}

// The calls that the user has booked or hosts, by their start. Someone who has left the team no
// longer has those that they hosted.
pub fn calls_of(
  db: State,
  user: User,
) -> store.Iter<Text, Private<Call>, store.InMemory, store.ByIndex<(Text, Moment)>> {
  from db
  claim not result.has_started
  claim result.plan.entries is not none
  claim every id: Text {
    if db.calls.row(id)?.owner == user.id { result.plan.rows.get(id) is not none }
  }

  claim every id: Text {
    if user.role >= 1 and db.saved_call(id)?.host_id == user.id {
      result.plan.rows.get(id) is not none
    }
  }

  if roles.is_team_rank(user.role) {
    db.calls.all_by(it => it.person).under(user.id)
  } else {
    db.calls.all_by(it => it.customer).under(user.id)
  }
}

// How many calls the user has booked that aren't canceled and haven't begun.
pub fn upcoming_count(db: State, user: User, now: Moment) -> Int {
  claim result == db.upcoming_count(user.id, now)

  held = db.calls.all_with_key(it => it.held, user.id).to_list()
  proof state.counting_some_calls(db, held, user.id, now)
  var count = 0
  for done, (_, stored) in held {
    invariant count == held[..done].count(it => state.is_upcoming_for(it.1, user.id, now))

    if read_call(user, stored) is some(own) and own.start > now { count += 1 }
  }

  count
}

// ## Changing calls

pub type CallAction = cancel | move | hand_over

// Returns why the user may not do this to a call that they can see, or none if they may. The
// queries ask this too, so the page offers only what the server would allow.
pub fn refusal(user: User, opened: Opened, action: CallAction, now: Moment) -> Literal? {
  if opened.call.is_canceled { return "That call has been canceled." }
  if opened.call.start <= now { return "That call has already begun." }
  role_refusal(action, is_its_customer: opened.customer_id == user.id)
}

table role_refusal(action: CallAction, is_its_customer: Bool) -> Literal? {
  :move      | false => "Only its customer can move a call."
  :hand_over | true  => "Only the team can hand a call over."
  _          | _     => none
}

// ## Undoing a cancellation

const undo_window = 15m

// The first moment at which it's too late to undo. It's none unless the customer canceled the call.
fn undo_deadline(canceled: Call) -> Moment? {
  min((try canceled.customer_canceled_at) + undo_window, canceled.start)
}

// Returns why the user may not undo the cancellation of a call that they can see, or none if they
// may. Queries ask this too, to offer the button, so it goes by the role that the user asked with.
// The call then has to be booked afresh, which checks their saved role and can be refused too.
pub fn undo_refusal(user: User, opened: Opened, now: Moment) -> Literal? {
  if opened.customer_id != user.id { return "Only its customer can undo a call's cancellation." }
  if not asked_as_customer(user) { return only_customers_book }
  if not opened.call.is_canceled { return "That call is already booked." }
  deadline = undo_deadline(opened.call) else return "That cancellation can't be undone."
  if now >= deadline { "It's too late to undo that cancellation." } else { none }
}

// How much longer the user may undo the call's cancellation, or none if they may not.
pub fn time_to_undo(user: User, opened: Opened, now: Moment) -> Duration? {
  if undo_refusal(user, opened, now) is not none { return none }
  (try undo_deadline(opened.call)) - now
}
