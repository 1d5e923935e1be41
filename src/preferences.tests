import test_tabs
import server/scenarios
import ./account { joined }
import ./main { play }
import ./people { invited }

test "a host sets a daily limit and a link, and is told what's wrong with bad ones"
    with scenarios, test_tabs {
  play(() => {
    (hana, _) = invited("hana", :host)
    tab = hana.open_tab("/hours")
    tab.type("Daily limit", "0")
    tab.type("Meeting link", "javascript:alert(1)")
    tab.click("Save preferences")
    expect tab.is_visible("Choose a limit from 1 to 24.")
    expect tab.is_visible("Enter a link that begins with https://, or leave this blank.")

    tab.type("Daily limit", "3")
    tab.type("Meeting link", "https://meet.example/hana")
    tab.click("Save preferences")
    expect hana.send(Server.preferences.mine())
      == Preferences { daily_limit: 3, meeting_link: "https://meet.example/hana" }
  })
}

test "a customer has no preferences to read or save" with scenarios {
  play(() => {
    (ann, usual) = (joined("ann"), Preferences(Host {}))
    expect ann.send(Server.preferences.mine()) fails e and e.kind is :forbidden
    expect ann.send(Server.preferences.save(Edit.of(usual, usual))) fails e and e.kind is :forbidden
  })
}
