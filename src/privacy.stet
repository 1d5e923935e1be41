// Proves that a reply doesn't depend on a call that its reader may not see. Nothing calls this.
import calls { Seen }
import server/backend { Now, User }
import server/private_rows { Private }
import ./access { CallAction, Opened }
import ./appointments { Appointment, Listed }
import ./booking
import ./state { Call, State }

// Each way for a customer to ask about a call or the calendar. Add a case for each new one.
// `change` is how canceling, moving and handing over begin, and `undo` is how an undo does. A proof
// can't compare two walks of an index, so appointments.mine has claims of its own.
pub type Question =
  | one(id: Text)
  | openings
  | openings_for_move(id: Text)
  | change(seen: Seen<Appointment>, action: CallAction)
  | undo(seen: Seen<Appointment>)

type Reply = listed(Listed) | starts(List<Moment>) | opened(Opened)
type Outcome<E> = replied(Reply) | refused(E)

fn reply_to(question: Question, user: User, db: State, now: Now) -> Reply {
  match question {
    :one(id) => :listed(appointments.one(user, db, now, id))
    :openings => :starts(booking.openings(db, now))
    :openings_for_move(id) => :starts(booking.openings_for_move(user, db, now, id))
    :change(seen, action) => :opened(appointments.to_change(db, user, now, seen, action))
    :undo(seen) => :opened(appointments.to_restore(db, user, now, seen))
  }
}

fn outcome<E>(ask: fn() -> Reply fails E) -> Outcome<E> {
  :replied(ask() catch refusal { return :refused(refusal) })
}

// Adding, changing or removing the row of someone else's call makes no difference to what a
// customer is told, even in a refusal.
pub fn others_calls_change_no_reply(
  edit db: State,
  customer: User,
  now: Now,
  question: Question,
  id: Text,
  other_row: Private<Call>?,
) -> ProofOnly<Bool> fails nothing {
  claim result

  is_theirs = db.calls.get(id)?.owner == customer.id or other_row?.owner == customer.id
  if customer.role > 0 or is_theirs { return proof_only(true) }

  before = outcome(() => reply_to(question, customer, db, now))
  if other_row is some(row) { db.calls.put(id, row) } else { db.calls.remove(id) }
  after = outcome(() => reply_to(question, customer, db, now))

  // Taking the questions one at a time keeps the search short.
  prove identical(before, after) by { cases question }
  proof_only(identical(before, after))
}
