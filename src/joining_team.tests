// A customer who books, or undoes a cancellation, just as a manager puts them on the team.
import calls { Seen }
import tasks
import server/scenarios { TestClient, wait }
import ./account
import ./booking
import ./helpers {
  appointment, book, cancel_as, free_times, host_on, invited, mail_from, march_at, play, signed_in,
}
import ./people
import ./roles { Role }

type Request = booking | undo

// Returns a request for 10:00 tomorrow that's ready to send, and whose body takes this long.
fn prepared(customer: TestClient, request: Request, delay: Duration) -> scenarios.Call {
  slow = customer.with_slow_body(delay)
  if request is :booking {
    return slow.new_call(Server.booking.confirm(march_at(2, 10), ""))
  }

  id = book(customer, 2, 10)
  cancel_as(customer, id)
  slow.new_call(Server.booking.undo_cancellation(Seen.of(appointment(customer, id))))
}

const on_the_team = "You're on the team. Only customers book calls."

test "a customer who joins the team while their request is on its way is refused" with scenarios {
  (request, role) = (each(Request.booking, Request.undo), each(Role.host, Role.manager))
  play(() => {
    (_, (ann, ann_id), manager) = (host_on("hana", [2], [10]), invited("ann"), signed_in("manager"))
    asking = prepared(ann, request, 2s)
    mail = mail_from(() => {
      replies = tasks.map_index(2, i => if i == 0 {
        asking.send()
      } else {
        wait(1s)
        manager.post_call(Server.people.set_role(ann_id, role))
      })

      expect replies.map(reply => reply.status()) == [403, 200] and replies[0].contains(on_the_team)
    })

    expect mail.is_empty() and free_times() == [march_at(2, 10)]
  })
}

test "of a request and a change of role, just one goes ahead, however they're timed"
    with scenarios {
  set_time_limit(5m)
  (request, role) = (each(Request.booking, Request.undo), each(Role.host, Role.manager))
  (asking_takes, joining_takes) = each((0s, 0s), (1s, 1s), (1s, 2s), (2s, 1s))
  play(() => {
    (_, (ann, ann_id), manager) = (host_on("hana", [2], [10]), invited("ann"), signed_in("manager"))
    both = [
      prepared(ann, request, asking_takes),
      manager.with_slow_body(joining_takes).new_call(Server.people.set_role(ann_id, role)),
    ]

    simulate(only: [], () => {
      replies = tasks.map_index(2, i => both[i].send())
      has_call = replies[0].status() == 200
      expect has_call == (replies[1].status() != 200)
      expect if has_call {
        replies[1].contains("Cancel that first")
      } else {
        replies[0].contains(on_the_team)
      }

      expect free_times().is_empty() == has_call
      expect ann.send(Server.account.me())?.role == if has_call { Role.customer } else { role }
    })
  })
}
