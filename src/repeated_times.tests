// What the page shows on the night when the reader's clocks go back. The team is in UTC.
import calls { Seen }
import test_tabs { BrowserTab, css }
import time { Date }
import server/scenarios { TestClient }
import ../share/ranges { Hour }
import ./account { joined, signed_in }
import ./appointments { tab_in, tab_in_tokyo }
import ./hours { DayHours }
import ./main { play }
import ./people { invited }
import ./booking

const new_york = "America/New_York"

fn day_of_2027(month: Int, day: Int) -> Date { Date.of(2027, month, day) else panic("no such day") }

fn hana_working(date: Date, hours: [Hour]) -> TestClient {
  (hana, _) = invited("hana", :host)
  seen: List<DayHours> = [DayHours { date, hours: [] }]
  hana.send(Server.hours.set(Seen.of(seen), hours))
  hana
}

fn offered(tab: BrowserTab) -> List<Text> { tab.texts(css(".starts button")) }

test "a customer can tell the two hours at 1:00 apart, as they book and move a call"
    with scenarios, test_tabs {
  play(() => {
    _ = hana_working(day_of_2027(11, 7), [4, 5, 6, 7])
    expect offered(tab_in_tokyo(joined("bo"), "/")) == ["1:00 PM", "2:00 PM", "3:00 PM", "4:00 PM"]
    tab = tab_in(new_york, joined("ann"), "/")
    expect offered(tab) == ["12:00 AM", "1:00 AM (UTC-4)", "1:00 AM (UTC-5)", "2:00 AM"]

    first = "1:00 AM (UTC-4) – 1:00 AM (UTC-5)"
    tab.click("1:00 AM (UTC-4)")
    expect tab.texts(css("dialog hgroup p")) == ["{first}, America/New York time"]
    tab.click("Confirm call")
    expect tab.texts(css("dd"))[1] == "{first}, America/New York time"
    tab.click("My calls")
    expect tab.texts(css(".summary strong")) == [first]

    tab.back()
    tab.click("Move call")
    expect tab.is_visible(
      "It's now on Sunday, November 7, 2027 at 1:00 AM (UTC-4), America/New York time."
    )
    tab.click("1:00 AM (UTC-5)")
    expect tab.is_visible("Move your call to Sunday, November 7, 2027 at 1:00 AM (UTC-5)?")
    tab.click("Move it")
    expect tab.texts(css("dd"))[1] == "1:00 AM (UTC-5) – 2:00 AM, America/New York time"
  })
}

test "Team calls and a preview of time off tell them apart, and mail has the team's time"
    with scenarios, test_tabs {
  play(() => {
    date = day_of_2027(11, 7)
    (hana, ann) = (hana_working(date, [4, 5, 6, 7]), joined("ann"))
    since = scenarios.checkpoint()
    for hour in 4..8 {
      _ = ann.send(Server.booking.confirm(date.start_of_day() + 1h * hour, ""))
    }

    scenarios.wait(5s)
    expect since.outgoing_calls("MAIL ann@")
      .any(it => it.contains("November 7 at 5:00 (UTC time), with"))

    times =
      ["12:00 AM", "1:00 AM (UTC-4)", "1:00 AM (UTC-5)", "2:00 AM"].map(it => "Nov 7, 2027, {it}")
    office = tab_in(new_york, signed_in("manager"), "/team-calls?day=2027-11-01")
    expect office.texts(css("td a")) == times
    office.close()

    desk = tab_in(new_york, hana, "/hours")
    for field in ["First day", "Last day"] { desk.type(field, "2027-11-07") }
    desk.click("Preview time off")
    expect desk.texts(css("dialog td:first-child")) == times
  })
}
