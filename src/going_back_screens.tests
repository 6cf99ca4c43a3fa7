// Going back to an earlier version, through the page.
import test_tabs { BrowserTab, css }
import server/scenarios { TestClient, anonymous, becomes_true, kill, start, wait }
import ./going_back
import ./helpers {
  archiving, complain, joined, praise, published, restoring, revised, rewriting, rewritten,
  signed_in, standing_and_flags, ticks_by_version, wifi_article, withdrawing, writer,
}
import ./library
import ./main { play }
import ./state { Content }
import ./verdicts
import ./writing

fn versions_tab(staff: TestClient, id: Str) -> BrowserTab {
  staff.open_tab("/ranking/{id}?tab=versions")
}

fn offered(tab: BrowserTab) -> List<Text> {
  wait(5s)
  tab.texts(css(".history > li:has(.go-back) h3"))
}

fn open_confirmation(tab: BrowserTab, version: Int) {
  wait(5s)
  tab.click(css(".history > li:nth-last-child({version}) .go-back"))
}

fn confirm(tab: BrowserTab) {
  wait(5s)
  tab.click("Go back")
}

fn expect_named(tab: BrowserTab, reasons: List<Text>) {
  expect tab.texts(css("dialog li")) == reasons
  expect tab.has_text(css("dialog"), "There are no reasons to tick") == reasons.is_empty()
}

fn go_back(tab: BrowserTab, version: Int, naming: List<Text>) {
  open_confirmation(tab, version)
  expect_named(tab, naming)
  confirm(tab)
}

test "going back saves the chosen version's content in the writer's name, to be rated afresh"
    with scenarios, test_tabs {
  play(() => {
    (wes, xia, ann) = (writer("wes"), writer("xia"), joined("ann"))
    body = "Pick  **Office**, or [ask](https://example.com/a?b=1).\n\n1. Wait.\n  1. Café."
    first = Content { ..wifi_article, body }
    id = wes.send(Server.writing.publish(first))
    praise(ann, id, 1)
    _ = wes.send(rewriting(id, first, Content { title: "WLAN", topic: "IT", body: "Ask." }, []))
    tab = versions_tab(xia, id)
    expect offered(tab) == ["Version 1"] and tab.is_visible("Go back to this version")
    go_back(tab, 1, [])
    expect tab.is_visible("Version 3 is published.")

    for is_restarted in [false, true] {
      if is_restarted {
        kill()
        start([])
        tab.reload()
      }

      page = anonymous().send(Server.library.article(id))
      expect (page.version, page.author, page.content) == (3, "xia", first)
      expect offered(tab) == ["Version 2", "Version 1"]
      expect tab.texts(css(".history .comment")) == ["Back to version 1"]
      expect tab.count(css(".history .badge")) == 0
      expect tab.texts(css(".stats dt + dd"))[2] == "0 of 0"
      expect tab.texts(css(".history .score")) == ["No verdicts yet", "No verdicts yet", "1 of 1"]
      expect praise(xia, id, 3) fails e and e.kind is :forbidden
    }

    praise(ann, id, 3)
  })
}

test "going back ticks only the reasons that came with the undone versions"
    with scenarios, test_tabs {
  play(() => {
    (wes, bo) = (writer("wes"), joined("bo"))
    id = published(wes, "Wi-Fi")
    complain(joined("ann"), id, 1, :outdated)
    rewritten(wes, id, [])
    complain(bo, id, 2, :unclear)
    complain(joined("cy"), id, 2, :unclear)
    complain(joined("di"), id, 2, :outdated)
    expect standing_and_flags(wes, id) == (4, 0)

    tab = versions_tab(wes, id)
    go_back(tab, 1, ["Unclear: 2 standing"])
    expect standing_and_flags(wes, id) == (2, 0)
      and tab.texts(css(".stats .badge")) == ["Outdated 2"]
    expect tab.texts(css(".history .status")) == ["Untested"]
    expect tab.texts(css(".history .evidence")) == ["Set 2 aside. No verdict has tested it."]
    expect bo.open_tab("/verdicts").is_visible("Did it work?")

    complain(bo, id, 3, :unclear)
    wait(5s)
    expect standing_and_flags(wes, id) == (3, 1)
    expect tab.texts(css(".history .status")) == ["Raised again"]
    expect tab.is_visible("1 of 1 later verdict raised it again.")
  })
}

test "going back copies no ticks, and brings back no complaint" with scenarios, test_tabs {
  play(() => {
    (wes, ann, cy) = (writer("wes"), joined("ann"), joined("cy"))
    id = published(wes, "Wi-Fi")
    complain(ann, id, 1, :outdated)
    rewritten(wes, id, [:outdated])
    rewritten(wes, id, [])
    complain(joined("bo"), id, 3, :missing_step)
    complain(cy, id, 3, :unclear)
    cy.send(withdrawing(id, 3, :unclear))

    tab = versions_tab(wes, id)
    go_back(tab, 2, ["Missing a step: 1 standing"])
    expect standing_and_flags(wes, id) == (0, 0)
    go_back(tab, 1, [])
    expect ticks_by_version(wes, id) == [[], [:outdated], [], [:missing_step], []]
    expect ann.send(Server.verdicts.mine())[0].set_aside_by == 2
  })
}

test "the ticks that are saved are the ones that the confirmation named" with scenarios, test_tabs {
  play(() => {
    wes = writer("wes")
    id = published(wes, "Wi-Fi")
    rewritten(wes, id, [])
    complain(joined("ann"), id, 2, :unclear)
    tab = versions_tab(wes, id)
    open_confirmation(tab, 1)
    complain(joined("bo"), id, 2, :outdated)
    wait(5s)
    expect_named(tab, ["Unclear: 1 standing"])
    confirm(tab)
    expect ticks_by_version(wes, id) == [[], [], [:unclear]]
    expect standing_and_flags(wes, id) == (1, 0)
  })
}

test "going back doesn't clear a fault that both texts have had" with scenarios, test_tabs {
  play(() => {
    (wes, ann, bo) = (writer("wes"), joined("ann"), joined("bo"))
    id = published(wes, "Wi-Fi")
    complain(ann, id, 1, :outdated)
    rewritten(wes, id, [:outdated])
    complain(bo, id, 2, :outdated)
    complain(joined("cy"), id, 2, :unclear)
    expect wes.send(Server.going_back.confirm(id, 1, 2, [:outdated])) fails e and e.kind is :invalid

    tab = versions_tab(wes, id)
    go_back(tab, 1, ["Unclear: 1 standing"])
    expect standing_and_flags(wes, id) == (1, 1)
    expect tab.texts(css(".stats .badge.danger")) == ["Outdated 1"]
    expect bo.send(Server.verdicts.mine())[0].set_aside_by is none
    expect ann.send(Server.verdicts.mine())[0].set_aside_by == 2
  })
}

test "a complaint about a later version with the same words holds its reason back, unless withdrawn"
    with scenarios, test_tabs {
  second = each(
    Content { ..wifi_article, topic: "Office" },
    Content { ..wifi_article, body: "Pick  Office." },
  )
  is_withdrawn = each(false, true)
  play(() => {
    (wes, ann) = (writer("wes"), joined("ann"))
    id = published(wes, "Wi-Fi")
    _ = wes.send(rewriting(id, wifi_article, second, []))
    complain(ann, id, 2, :unclear)
    rewritten(wes, id, [])
    complain(joined("bo"), id, 3, :missing_step)
    complain(joined("cy"), id, 3, :unclear)

    if is_withdrawn {
      ann.send(withdrawing(id, 2, :unclear))
      go_back(versions_tab(wes, id), 1, ["Unclear: 1 standing", "Missing a step: 1 standing"])
      expect standing_and_flags(wes, id) == (0, 0)
    } else {
      go_back(versions_tab(wes, id), 1, ["Missing a step: 1 standing"])
      expect standing_and_flags(wes, id) == (2, 0)
    }
  })
}

test "going back is refused if its words gain a named complaint while the confirmation is open"
    with scenarios, test_tabs {
  play(() => {
    wes = writer("wes")
    id = published(wes, "Wi-Fi")
    revised(wes, id, [], it => it.topic = "Office")
    rewritten(wes, id, [])
    complain(joined("bo"), id, 3, :unclear)
    tab = versions_tab(wes, id)
    open_confirmation(tab, 1)
    expect_named(tab, ["Unclear: 1 standing"])
    complain(joined("ann"), id, 2, :unclear)
    confirm(tab)
    expect ticks_by_version(wes, id).size == 3
    expect tab.has_text(css("dialog"), "Please start again.")

    tab.click("Cancel")
    go_back(tab, 1, [])
    expect ticks_by_version(wes, id).size == 4 and standing_and_flags(wes, id) == (2, 0)
  })
}

test "the confirmation names several reasons, or says why a new topic has none"
    with scenarios, test_tabs {
  play(() => {
    wes = writer("wes")
    id = published(wes, "Wi-Fi")
    rewritten(wes, id, [])
    revised(wes, id, [], it => it.topic = "Office")
    complain(joined("ann"), id, 3, :outdated)
    for name in ["bo", "cy"] { complain(joined(name), id, 3, :off_topic) }

    tab = versions_tab(wes, id)
    open_confirmation(tab, 2)
    expect tab.has_text(css("dialog"), "only spacing or the topic, so there are no reasons to tick")
    confirm(tab)
    go_back(tab, 1, ["Off topic: 2 standing", "Outdated: 1 standing"])
    expect ticks_by_version(wes, id)[3..] == [[], [:outdated, :off_topic]]
  })
}

test "canceling or being overtaken saves nothing, and a retry saves one version"
    with scenarios, test_tabs {
  play(() => {
    wes = writer("wes")
    id = published(wes, "Wi-Fi")
    rewritten(wes, id, [])
    tab = versions_tab(wes, id)
    open_confirmation(tab, 1)
    tab.click("Cancel")
    expect ticks_by_version(wes, id).size == 2

    open_confirmation(tab, 1)
    rewritten(writer("xia"), id, [])
    confirm(tab)
    expect tab.is_visible("Someone has saved version 3 meanwhile. Look at it before you go back.")
    expect ticks_by_version(wes, id).size == 3
    tab.click("Cancel")

    open_confirmation(tab, 1)
    tab.set_network(:lost_reply(1))
    tab.click("Go back")
    expect becomes_true(45s, () => tab.is_visible("Version 4 is published."))
    expect ticks_by_version(wes, id).size == 4

    open_confirmation(tab, 1)
    expect tab.is_visible(
      "The current version is identical to version 1, so there's nothing to save."
    )
    expect tab.count(css("dialog")) == 0 and ticks_by_version(wes, id).size == 4
  })
}

test "an archived article can't go back until it's restored" with scenarios, test_tabs {
  play(() => {
    (wes, xia) = (writer("wes"), writer("xia"))
    id = published(wes, "Wi-Fi")
    rewritten(wes, id, [])
    tab = versions_tab(wes, id)
    open_confirmation(tab, 1)
    xia.send(archiving(id, 2))
    confirm(tab)
    expect tab.is_visible("That article has been archived.")
    tab.click("Cancel")
    expect offered(tab).is_empty() and ticks_by_version(wes, id).size == 2

    xia.send(restoring(id, 2))
    go_back(versions_tab(signed_in("admin"), id), 1, [])
    page = anonymous().send(Server.library.article(id))
    expect (page.version, page.author) == (3, "Admin")
  })
}
