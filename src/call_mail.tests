import server/scenarios { checkpoint, last_as_reply, set_peer, wait }
import ./account { joined }
import ./appointments { cancel_as }
import ./booking { book }
import ./diary { hand_over_as, move_as }
import ./hours { host_on }
import ./main { play }

// The first line of the mail that `change` sends to each of Ann, Hana and Ivo.
fn mail_after(change: fn()) -> List<Text> {
  since = checkpoint()
  change()
  wait(20s)
  ["ann", "hana", "ivo"].map(name => {
    sent = since.outgoing_calls("MAIL {name}@example.com")
    if sent.is_empty() { Text("") } else { Text(last_as_reply(sent).body.lines()[0]) }
  })
}

test "the customer and the hosts are mailed about each change to a call" with scenarios {
  play(() => {
    (hana, ivo, ann) = (host_on("hana", [2]), host_on("ivo", [2]), joined("ann"))
    var id = ""
    expect mail_after(() => { id = book(ann, 2, 9) }) == [
      "Your call is booked: Tuesday, March 2 at 9:00 (UTC time), with hana.",
      "Your call is booked: Tuesday, March 2 at 9:00 (UTC time), with ann.",
      "",
    ]
    expect mail_after(() => move_as(ann, id, 2, 10)) == [
      "Your call has moved: Tuesday, March 2 at 10:00 (UTC time), with hana.",
      "Your call has moved: Tuesday, March 2 at 10:00 (UTC time), with ann.",
      "",
    ]
    expect mail_after(() => { _ = hand_over_as(hana, id) }) == [
      "Your call has a new host: Tuesday, March 2 at 10:00 (UTC time), with ivo.",
      "A colleague has taken your call: Tuesday, March 2 at 10:00 (UTC time), with ann.",
      "Your call is booked: Tuesday, March 2 at 10:00 (UTC time), with ann.",
    ]
    expect mail_after(() => cancel_as(ivo, id)) == [
      "Your call is canceled: Tuesday, March 2 at 10:00 (UTC time), with ivo.",
      "",
      "Your call is canceled: Tuesday, March 2 at 10:00 (UTC time), with ann.",
    ]
  })
}

test "mail that was held up doesn't come after the news that the call is canceled" with scenarios {
  play(() => {
    (hana, ann) = (host_on("hana", [2]), joined("ann"))
    set_peer("smtp", :down)
    id = book(ann, 2, 9)
    wait(10s)
    set_peer("smtp", :ok)
    expect mail_after(() => cancel_as(hana, id))[..2] == [
      "Your call is canceled: Tuesday, March 2 at 9:00 (UTC time), with hana.",
      "Your call is canceled: Tuesday, March 2 at 9:00 (UTC time), with ann.",
    ]
  })
}
