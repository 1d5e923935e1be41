// What the page shows on the night when the reader's clocks go back. The team is in UTC.
import test_tabs { BrowserTab, css }
import time { Date }
import tzdata
import zone { Zone }
import server/scenarios
import ./booking
import ./helpers {
  invited, joined, mail_from, play, set_limit, setting_hours, signed_in, tab_in, tab_in_tokyo,
}
import ./hours { last_date }
import ./rota

const new_york = "America/New_York"
const november_7 = Date.of(2027, 11, 7) else panic("that is a date")

fn offered(tab: BrowserTab) -> List<Text> { tab.texts(css(".starts button")) }

test "a customer can tell the two hours at 1:00 apart, as they book and move a call"
    with scenarios, test_tabs {
  play(() => {
    invited("hana", :host).0.send(setting_hours([november_7], [4, 5, 6, 7]))
    expect offered(tab_in_tokyo(joined("bo"), "/")) == ["1:00 PM", "2:00 PM", "3:00 PM", "4:00 PM"]
    tab = tab_in(new_york, joined("ann"), "/")
    expect offered(tab) == ["12:00 AM", "1:00 AM (UTC-4)", "1:00 AM (UTC-5)", "2:00 AM"]

    first = "1:00 AM (UTC-4) – 1:00 AM (UTC-5)"
    tab.click("1:00 AM (UTC-4)")
    expect tab.texts(css("dialog hgroup p")) == ["{first}, America/New York time"]
    tab.click("Confirm call")
    expect tab.texts(css("dd"))[1] == "{first}, America/New York time"
    tab.click("My calls")
    expect tab.texts(css(".summary strong")) == [first]

    tab.back()
    tab.click("Move call")
    expect tab.is_visible(
      "It's now on Sunday, November 7, 2027 at 1:00 AM (UTC-4), America/New York time."
    )
    tab.click("1:00 AM (UTC-5)")
    expect tab.is_visible("Move your call to Sunday, November 7, 2027 at 1:00 AM (UTC-5)?")
    tab.click("Move it")
    expect tab.texts(css("dd"))[1] == "1:00 AM (UTC-5) – 2:00 AM, America/New York time"
  })
}

test "Team calls and a preview of time off tell them apart, and mail has the team's time"
    with scenarios, test_tabs {
  play(() => {
    ((hana, _), ann) = (invited("hana", :host), joined("ann"))
    hana.send(setting_hours([november_7], [4, 5, 6, 7]))
    mail = mail_from(() => {
      for hour in 4..8 {
        _ = ann.send(Server.booking.confirm(november_7.start_of_day() + 1h * hour, ""))
      }
    })

    expect mail.first_lines("ann").any(it => it.contains("November 7 at 5:00 (UTC time), with"))

    times =
      ["12:00 AM", "1:00 AM (UTC-4)", "1:00 AM (UTC-5)", "2:00 AM"].map(it => "Nov 7, 2027, {it}")
    office = tab_in(new_york, signed_in("manager"), "/team-calls?day=2027-11-01")
    expect office.texts(css("td a")) == times
    office.close()

    desk = tab_in(new_york, hana, "/hours")
    for field in ["First day", "Last day"] { desk.type(field, "2027-11-07") }
    desk.click("Preview time off")
    expect desk.texts(css("dialog td:first-child")) == times
  })
}

// This goes by the server's table of zones, and the page by the browser's.
fn expected_label(reader: Zone, at: Moment) -> Text {
  plain = reader.format("%-I:%M %p", at)
  if reader.to_moment(reader.to_local(at)) is not :ambiguous(_, _) { return plain }
  offset = reader.format("%:z", at).replace(":00", "").replace("+0", "+").replace("-0", "-")
  "{plain} (UTC{offset})"
}

// Among them, the clocks go back by half an hour and by two, at midnight, and to or from UTC.
const zones_that_change: List<Text> = [
  "America/Havana",
  "America/Santiago",
  "America/St_Johns",
  "Antarctica/Troll",
  "Atlantic/Azores",
  "Australia/Lord_Howe",
  "Europe/London",
  "Pacific/Chatham",
]

test "whenever a reader's clocks change, just the times that come twice have an offset"
    with scenarios, test_tabs {
  set_time_limit(5m)
  name = zones_that_change[each(0..zones_that_change.size)]
  reader = tzdata.load(name) else never
  play(() => {
    first = reader.next_change(Clock.now()) else never
    changes = [first, reader.next_change(first) else never]
    starts = changes
      .filter(change => time.date(change) < last_date(time.date(Clock.now())))
      .map(change => Moment.epoch() + (change - Moment.epoch()).round_down(1h))
      .flat_map(hour => List.filled_by(7, i => hour + 1h * (i - 3)))

    ((hana, _), ann) = (invited("hana", :host), joined("ann"))
    hana.send(setting_hours(starts.map(start => time.date(start)), rota.every_hour()))
    set_limit(hana, 24)
    for start in starts { _ = ann.send(Server.booking.confirm(start, "")) }
    expected = starts.map(it => "{expected_label(reader, it)} – {expected_label(reader, it + 1h)}")
    expect expected.any(label => label.contains("UTC"))
    expect tab_in(name, ann, "/calls").texts(css(".summary strong")) == expected
  })
}
