// Tells a call's customer and host what has happened to it, and a host about their time off. Each
// mail is queued in the change that causes it, so a crash can't lose one.
import error
import json { Json }
import smtp
import unicode
import server/backend { Tx }
import server/jobs
import server/mail
import ./access { Opened }
import ./account { name_of }
import ./mail_settings
import ./roles
import ./state { database, State }
import ./team_clock { date_in_words }

// A call is `uncovered` if it's canceled because nobody can cover its host's time off.
pub type News = booked | booked_again | moved | handed_over | canceled | uncovered

table News.subject(self) -> Str {
  :booked                 => "Your call is booked"
  :booked_again           => "Your call is booked again"
  :moved                  => "Your call has moved"
  :handed_over            => "Your call has a new host"
  :canceled or :uncovered => "Your call is canceled"
}

// The links that a letter ends with.
type Links = call | call_and_booking_page | my_hours

Links is Json { is_saved = true }

// `call_id` is none if the reader may no longer see the call, or the letter isn't about one.
data Letter { reader_id: Text, subject: Text, text: Text, call_id: Text?, links: Links = :call }

Letter is Json { is_saved = true }

data Letters {}

Letters is jobs.Queue {
  name = "call_mail"
  Value = Letter
}

// Queues the mail about a change, given the call as it was and as it now is.
pub fn announce(db: State, edit tx: Tx, news: News, was: Opened, current: state.Call) {
  (id, customer_id) = (was.id, was.customer_id)
  queue(edit tx, id, Letter {
    reader_id: customer_id,
    subject: news.subject(),
    text: describe(db, current, current.host_id),
    call_id: id,
    links: if news is :uncovered { :call_and_booking_page } else { :call },
  })

  // The host of a canceled call has already been told that they don't have it.
  has_new_host = not was.call.is_canceled and current.host_id != was.call.host_id
  is_still_a_host = roles.has_saved_team_role(tx, current.host_id)
  queue(edit tx, id, Letter {
    reader_id: current.host_id,
    subject: if has_new_host { News.booked.subject() } else { news.subject() },
    text: describe(db, current, customer_id),
    call_id: if is_still_a_host { id } else { none },
  })

  if has_new_host {
    queue(edit tx, id, Letter {
      reader_id: was.call.host_id,
      subject: "A colleague has taken your call",
      text: describe(db, was.call, customer_id),
      call_id: none,
    })
  }
}

// Unlike a letter about a call, this replaces none that's waiting.
pub fn tell_of_time_off(edit tx: Tx, host_id: Str, subject: Str, text: Str) {
  letter = Letter { reader_id: host_id, subject, text, call_id: none, links: :my_hours }
  Letters {}.add(edit tx, host_id, letter)
}

// Jobs are tried again in any order, so a letter replaces one about the same call that's waiting.
fn queue(edit tx: Tx, call_id: Str, letter: Letter) {
  owner: Text = "{letter.reader_id} {call_id}"
  Letters {}.remove_for(edit tx, owner)
  Letters {}.add(edit tx, owner, letter)
}

// This leaves out the topic, which may be private.
fn describe(db: State, call: state.Call, other_id: Str) -> Text {
  when: Text = "{date_in_words(call.slot.date)} at {call.slot.hour}:00"

  // A name comes from its owner, so it mustn't be able to start a line of its own.
  name = unicode.words(name_of(db, other_id)).join(" ")
  "{when} ({db.settings.time_zone} time), with {name}."
}

// Sends the queued mail until the server stops. A letter waits if the one that it replaced is
// already on its way.
pub fn send_queued() {
  one_at_a_time = jobs.Options { max_concurrent_per_owner: 1 }
  Letters {}.run_calls(database, :one_peer, job => send(job), options: one_at_a_time)
}

fn send(job: jobs.Job<Letter>) {
  letter = job.value
  reader = database.members().get(letter.reader_id) else return
  if reader.disabled { return }

  (mailer, site_url) = (mail_settings.mailer(), mail_settings.site_url())
  address =
    smtp.Address.parse_international(reader.name) else fail jobs.give_up(error.other("bad address"))
  message = smtp.Mail {
    sender: smtp.Mailbox { name: "", address: mailer.sender },
    to: [smtp.Mailbox { name: "", address }],
    subject: letter.subject,
    text: "{letter.subject}: {letter.text}\n\n{links_text(letter, site_url)}\n",
  }

  jobs.require_sent(mail.try_send_smtp(mailer.relay, job.idempotency_key, message))
}

fn links_text(letter: Letter, site_url: Href) -> Text {
  call: Href = if letter.call_id is some(id) { "{site_url}/calls/{id}" } else { "{site_url}/calls" }
  booking_page: Href = "{site_url}/"
  my_hours: Href = "{site_url}/hours"
  match letter.links {
    :call => "{call}"
    :call_and_booking_page => "{call}\n\nPlease pick another time:\n{booking_page}"
    :my_hours => "My hours shows your time off as it is now:\n{my_hours}"
  }
}
