import test_tabs { css }
import server/scenarios { becomes_true }
import ./help_center
import ./main { play }
import ./verdicts { complain }
import ./writing { rewritten }

test "a report says which cures held, leaving out the late complaint" with scenarios, test_tabs {
  play(() => {
    center = help_center.set_up()
    tab = center.wes.open_tab("/ranking")
    tab.click(css(".flags a"))
    expect tab.texts(css(".stats dt + dd")) == ["5", "3", "3 of 5"]
    expect tab.texts(css(".cures b")) == ["Outdated", "Missing a step"]
    expect tab.texts(css(".cures .status")) == ["Raised again", "Held"]
    expect tab.texts(css(".cures p")) == [
      "Version 2 set aside 2 complaints.",
      "2 of 7 later verdicts raised it again.",
      "Version 3 set aside 1 complaint.",
      "0 of 5 later verdicts raised it again.",
    ]
  })
}

test "a second cure starts afresh, and can fail in its turn" with scenarios, test_tabs {
  play(() => {
    center = help_center.set_up()
    rewritten(center.wes, center.vpn, [:outdated])
    complain(center.ann, center.vpn, 3, :outdated)
    tab = center.wes.open_tab("/ranking/{center.vpn}")
    expect tab.texts(css(".stats dt + dd")) == ["3", "6", "0 of 0"]
    expect tab.texts(css(".cures .status")) == ["Untested", "Held"]
    expect tab.is_visible("Version 4 set aside 3 complaints.")

    complain(center.ann, center.vpn, 4, :outdated)
    expect becomes_true(5s, () => tab.is_visible("1 of 1 later verdict raised it again."))
  })
}

test "the history has each version's score, cures and changes" with scenarios, test_tabs {
  play(() => {
    center = help_center.set_up()
    rewritten(center.wes, center.vpn, [:outdated])
    complain(center.ann, center.vpn, 4, :unclear)
    tab = center.wes.open_tab("/ranking/{center.vpn}")
    tab.click("Versions")
    expect tab.texts(css(".history .score")) == ["0 of 1", "3 of 5", "1 of 2", "0 of 5"]
    expect tab.texts(css(".history .evidence")) == [
      "Set 3 aside. 0 of 1 later verdict raised it again.",
      "Set 1 aside. 0 of 6 later verdicts raised it again.",
      "Set 2 aside. 2 of 7 later verdicts raised it again.",
    ]

    tab.click("The first text")
    expect tab.has_text(css(".history"), "Pick Office.") and tab.count(css("ins")) == 0
    tab.click("What version 2 changed")
    expect tab.texts(css("ins")) == ["Then wait."]
  })
}

test "a reader can't open a report" with scenarios {
  play(() => {
    center = help_center.set_up()
    expect center.ann.send(Server.report.overview(center.vpn)) fails e and e.kind is :forbidden
    expect center.ann.send(Server.report.change(center.vpn, 1)) fails e and e.kind is :forbidden
  })
}
