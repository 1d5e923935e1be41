// Tells a call's customer and host what has happened to it. Each mail is queued in the change that
// causes it, so a crash can't lose one.
import error
import json { Json }
import smtp
import server/backend { Tx }
import server/jobs
import server/mail
import ./access { Opened }
import ./account { name_of }
import ./mail_settings
import ./state { database, State }
import ./team_clock { date_in_words }

pub type News = booked | moved | handed_over | canceled

table News.subject(self) -> Str {
  :booked      => "Your call is booked"
  :moved       => "Your call has moved"
  :handed_over => "Your call has a new host"
  :canceled    => "Your call is canceled"
}

// `call_id` is none if the reader may no longer see the call.
data Letter { reader_id: Text, subject: Text, text: Text, call_id: Text? }

Letter is Json { is_saved = true }

data Letters {}

Letters is jobs.Queue {
  name = "call_mail"
  Value = Letter
}

// Queues the mail about a change, given the call as it was and as it now is.
pub fn announce(db: State, edit tx: Tx, news: News, was: Opened, current: state.Call) {
  (id, customer_id) = (was.id, was.customer_id)
  queue(edit tx, customer_id, news.subject(), describe(db, current, current.host_id), id)
  if current.host_id == was.call.host_id {
    queue(edit tx, current.host_id, news.subject(), describe(db, current, customer_id), id)
  } else {
    queue(edit tx, current.host_id, News.booked.subject(), describe(db, current, customer_id), id)
    queue(
      edit tx,
      was.call.host_id,
      "A colleague has taken your call",
      describe(db, was.call, customer_id),
      none,
    )
  }
}

fn queue(edit tx: Tx, reader_id: Str, subject: Str, text: Str, call_id: Text?) {
  Letters {}.add(edit tx, reader_id, Letter { reader_id, subject, text, call_id })
}

// This leaves out the topic, which may be private.
fn describe(db: State, call: state.Call, other_id: Str) -> Text {
  when: Text = "{date_in_words(call.slot.date)} at {call.slot.hour}:00"
  "{when} ({db.settings.time_zone} time), with {name_of(db, other_id)}."
}

// Sends the queued mail until the server stops.
pub fn send_queued() { Letters {}.run_calls(database, :one_peer, job => send(job)) }

fn send(job: jobs.Job<Letter>) {
  letter = job.value
  reader = database.members().get(letter.reader_id) else return
  if reader.disabled { return }

  (mailer, site_url) = (mail_settings.mailer(), mail_settings.site_url())
  address =
    smtp.Address.parse_international(reader.name) else fail jobs.give_up(error.other("bad address"))
  link: Href = if letter.call_id is some(id) { "{site_url}/calls/{id}" } else { "{site_url}/calls" }
  message = smtp.Mail {
    sender: smtp.Mailbox { name: "", address: mailer.sender },
    to: [smtp.Mailbox { name: "", address }],
    subject: letter.subject,
    text: "{letter.subject}: {letter.text}\n\n{link}\n",
  }

  jobs.require_sent(mail.try_send_smtp(mailer.relay, job.idempotency_key, message))
}
