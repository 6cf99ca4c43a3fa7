import test_tabs { BrowserTab, css }
import server/scenarios { becomes_true, wait }
import ./help_center
import ./helpers { complain, joined, praise, published, rewritten, writer }
import ./main { play }

test "a report says which cures held, leaving out the late complaint" with scenarios, test_tabs {
  play(() => {
    center = help_center.set_up()
    tab = center.wes.open_tab("/ranking")
    tab.click(css(".flags a"))
    expect tab.texts(css(".stats dt + dd")) == ["5", "3", "3 of 5"]
    expect tab.texts(css(".cures b")) == ["Outdated", "Missing a step"]
    expect tab.texts(css(".cures .status")) == ["Raised again", "Held"]
    expect tab.texts(css(".cures p")) == [
      "Version 2 set aside 2 complaints.",
      "2 of 7 later verdicts raised it again.",
      "Version 3 set aside 1 complaint.",
      "0 of 5 later verdicts raised it again.",
    ]
  })
}

test "the cures that were raised again come first, and are marked" with scenarios, test_tabs {
  play(() => {
    wes = writer("wes")
    id = published(wes, "Wi-Fi")
    rewritten(wes, id, [:outdated, :unclear, :off_topic])
    complain(joined("ann"), id, 2, :off_topic)
    tab = wes.open_tab("/ranking/{id}")
    expect tab.texts(css(".cures b")) == ["Off topic", "Outdated", "Unclear"]
    expect tab.texts(css(".cures .failed b")) == ["Off topic"]
  })
}

test "a second cure starts afresh, and can fail in its turn" with scenarios, test_tabs {
  play(() => {
    center = help_center.set_up()
    rewritten(center.wes, center.vpn, [:outdated])
    complain(center.ann, center.vpn, 3, :outdated)
    tab = center.wes.open_tab("/ranking/{center.vpn}")
    expect tab.texts(css(".stats dt + dd")) == ["3", "6", "0 of 0"]
    expect tab.texts(css(".cures .status")) == ["Untested", "Held"]
    expect tab.is_visible("Version 4 set aside 3 complaints.")

    complain(center.ann, center.vpn, 4, :outdated)
    expect becomes_true(5s, () => tab.is_visible("1 of 1 later verdict raised it again."))
  })
}

// The tab has the versions open, in the report on an article whose one cure is for "outdated".
fn expect_outcome(tab: BrowserTab, outcome: Str) {
  wait(5s)
  expect tab.texts(css(".cures .status")) == [outcome]
  expect tab.texts(css(".history .status")) == [outcome]
  expect tab.count(css(".status.success")) == if outcome == "Held" { 2 } else { 0 }
  expect tab.texts(css(".stats .badge.danger")).has("Outdated 1") == (outcome == "Raised again")
}

test "a cure has held once five verdicts have tested it, until one raises it"
    with scenarios, test_tabs {
  play(() => {
    (wes, ed) = (writer("wes"), joined("ed"))
    readers = ["ann", "bo", "cy", "di"].map(name => joined(name))
    id = published(wes, "Wi-Fi")
    rewritten(wes, id, [:outdated])
    tab = wes.open_tab("/ranking/{id}?tab=versions")
    expect_outcome(tab, "Untested")
    praise(ed, id, 1)
    expect_outcome(tab, "Untested")
    for reader in readers {
      praise(reader, id, 2)
      expect_outcome(tab, "Too early to tell")
    }

    complain(readers[0], id, 2, :off_topic)
    expect_outcome(tab, "Too early to tell")
    rewritten(wes, id, [])
    complain(ed, id, 3, :unclear)
    expect_outcome(tab, "Held")
    complain(ed, id, 3, :outdated)
    expect_outcome(tab, "Raised again")
  })
}

test "a cure's very first verdict can raise it again" with scenarios, test_tabs {
  play(() => {
    wes = writer("wes")
    id = published(wes, "Wi-Fi")
    rewritten(wes, id, [:outdated])
    complain(joined("ann"), id, 2, :outdated)
    expect_outcome(wes.open_tab("/ranking/{id}?tab=versions"), "Raised again")
  })
}

test "the history has each version's score, cures and changes" with scenarios, test_tabs {
  play(() => {
    center = help_center.set_up()
    rewritten(center.wes, center.vpn, [:outdated])
    complain(center.ann, center.vpn, 4, :unclear)
    tab = center.wes.open_tab("/ranking/{center.vpn}")
    tab.click("Versions")
    expect tab.texts(css(".history .score")) == ["0 of 1", "3 of 5", "1 of 2", "0 of 5"]
    expect tab.texts(css(".history .evidence")) == [
      "Set 3 aside. 0 of 1 later verdict raised it again.",
      "Set 1 aside. 0 of 6 later verdicts raised it again.",
      "Set 2 aside. 2 of 7 later verdicts raised it again.",
    ]

    tab.click("The first text")
    expect tab.has_text(css(".history"), "Pick Office.") and tab.count(css("ins")) == 0
    tab.click("What version 2 changed")
    expect tab.texts(css("ins")) == ["Then wait."]
  })
}

test "a reader can't open a report" with scenarios {
  play(() => {
    center = help_center.set_up()
    expect center.ann.send(Server.report.overview(center.vpn)) fails e and e.kind is :forbidden
    expect center.ann.send(Server.report.change(center.vpn, 1)) fails e and e.kind is :forbidden
  })
}
