// How each side learns that the other has written.
import test_tabs { BrowserTab, css }
import server/scenarios { TestClient, kill, start, wait }
import ./conversations
import ./helpers {
  answer, archiving, ask, complain, discussing, joined, own_conversation, praise, published,
  restoring, rewritten, send_by_form, shown_messages, standing_and_flags, withdraw_by_form,
  withdrawing, writer,
}
import ./main { play }
import ./own_conversations

fn navigation_count(tab: BrowserTab) -> List<Text> {
  wait(5s)
  tab.texts(css("nav .unopened"))
}

fn unopened(reader: TestClient) -> Int { reader.send(Server.own_conversations.unopened()) }

test "a reader's unopened conversations are counted and come first, unless they're archived"
    with scenarios, test_tabs {
  play(() => {
    (wes, ann, bo) = (writer("wes"), joined("ann"), joined("bo"))
    ids = ["Fax", "Mail", "VPN", "Wi-Fi"].map(title => published(wes, title))
    for id in ids[..3] { complain(ann, id, 1, :unclear) }
    praise(ann, ids[3], 1)
    complain(bo, ids[2], 1, :unclear)
    ask(wes, ids[2], 1, "To Bo")
    tab = ann.open_tab("/verdicts")
    expect navigation_count(tab).is_empty()

    for id in [copy ids[0], copy ids[1], copy ids[1]] { ask(wes, id, 0, "Hello") }
    expect navigation_count(tab) == ["2"]
    expect tab.texts(css("li .title")) == ["Mail", "Fax", "Wi-Fi", "VPN"]
    wes.send(archiving(ids[1], 1))
    expect navigation_count(tab) == ["1"]
    expect tab.texts(css("li .title")) == ["Fax", "Wi-Fi", "VPN", "Mail (archived)"]
    wes.send(restoring(ids[1], 1))
    expect navigation_count(tab) == ["2"]

    tab.click(css("li:nth-child(1) a.button", text: "New message"))
    expect navigation_count(tab) == ["1"]
    tab.click("Back to your verdicts")
    expect tab.texts(css("li .title")) == ["Fax", "Wi-Fi", "VPN", "Mail"]
    expect tab.texts(css("li a.button")) == ["New message", "Conversation"]
  })
}

test "a message is opened only once it has been shown" with scenarios, test_tabs {
  play(() => {
    (wes, ann) = (writer("wes"), joined("ann"))
    id = published(wes, "Wi-Fi")
    complain(ann, id, 1, :unclear)
    ask(wes, id, 0, "One")
    ask(wes, id, 0, "Two")
    ann.send(Server.own_conversations.mark_opened(id, 1, 1))
    expect ann.send(Server.own_conversations.mark_opened(id, 1, 3)) fails e and e.kind is :invalid
    expect unopened(ann) == 1

    tab = own_conversation(ann)
    ask(wes, id, 0, "Three")
    expect navigation_count(tab).is_empty() and shown_messages(tab).size == 3
    ann.send(Server.own_conversations.mark_opened(id, 1, 1))
    tab.hide()
    answer(ann, id, 1, "Four")
    expect unopened(ann) == 0

    ask(wes, id, 0, "Five")
    wait(1m)
    expect unopened(ann) == 1
    tab.show()
    expect navigation_count(tab).is_empty() and shown_messages(tab).size == 5
  })
}

// The tab has the Ranking screen.
fn waiting_in(tab: BrowserTab) -> List<Text> {
  wait(5s)
  expect tab.texts(css(".waiting small")).all(byline => byline.starts_with("The reader, "))
  tab.texts(css(".waiting q"))
}

test "a reader is asked, answers and withdraws, and each side notices" with scenarios, test_tabs {
  play(() => {
    (wes, win, ann) = (writer("wes"), writer("win"), joined("ann"))
    id = published(wes, "Wi-Fi")
    complain(ann, id, 1, :unclear, comment: "Which profile?")
    (own, asking) = (ann.open_tab("/verdicts"), discussing(wes, id, 1))
    expect own.count(css("li a.button")) == 0
    send_by_form(asking, "The first.")
    send_by_form(asking, "It's called Office.")
    expect navigation_count(own) == ["1"]

    (ranking, other) = (wes.open_tab("/ranking"), win.open_tab("/ranking"))
    screens = [asking.screen(), ranking.screen()]
    own.click("New message")
    expect navigation_count(own).is_empty() and [asking.screen(), ranking.screen()] == screens
    asking.close()
    send_by_form(own, "Found it, thanks.")
    expect waiting_in(ranking) == ["Found it, thanks."]
      and waiting_in(other) == ["Found it, thanks."]
    other.click(css(".waiting a"))
    expect waiting_in(ranking).is_empty()
    other.click("Ranking")
    expect waiting_in(other).is_empty() and standing_and_flags(wes, id) == (1, 0)

    withdraw_by_form(own, 1)
    for _ in 0..2 {
      expect ranking.texts(css(".tallies")) == ["All clear"]
        and ranking.texts(css(".score")) == ["0 of 1"]
      expect standing_and_flags(wes, id) == (0, 0) and own.is_visible("Withdrawn")
      expect shown_messages(own)
        == ["wes: The first.", "wes: It's called Office.", "The reader: Found it, thanks."]
      expect navigation_count(own).is_empty() and waiting_in(ranking).is_empty()
      kill()
      start([])
      own.reload()
      ranking.reload()
    }
  })
}

test "the longest waiting is listed first, unless its article is archived"
    with scenarios, test_tabs {
  play(() => {
    (wes, ann, bo) = (writer("wes"), joined("ann"), joined("bo"))
    (wifi, vpn) = (published(wes, "Wi-Fi"), published(wes, "VPN"))
    complain(ann, wifi, 1, :unclear)
    complain(bo, wifi, 1, :unclear)
    complain(bo, vpn, 1, :unclear)
    for (id, position) in [(copy wifi, 0), (copy wifi, 1), (copy vpn, 0)] {
      ask(wes, id, position, "Hello")
    }

    answer(bo, vpn, 1, "One")
    answer(bo, wifi, 1, "Two")
    answer(bo, vpn, 1, "Three")
    tab = wes.open_tab("/ranking")
    expect waiting_in(tab) == ["One", "Two"] and tab.texts(css(".waiting a")) == ["VPN", "Wi-Fi"]
    wes.send(Server.conversations.mark_opened(vpn, 1, 1, 2))
    expect waiting_in(tab) == ["Two", "Three"]

    wes.send(archiving(wifi, 1))
    expect waiting_in(tab) == ["Three"] and unopened(ann) == 0
    wes.send(restoring(wifi, 1))
    expect waiting_in(tab) == ["Two", "Three"] and unopened(ann) == 1
  })
}

test "reading an archived article's conversation opens it, on both sides"
    with scenarios, test_tabs {
  play(() => {
    (wes, ann) = (writer("wes"), joined("ann"))
    id = published(wes, "Wi-Fi")
    complain(ann, id, 1, :unclear)
    ask(wes, id, 0, "Which part?")
    answer(ann, id, 1, "Step 2")
    expect unopened(ann) == 1 and wes.send(Server.conversations.waiting()).size == 1
    wes.send(archiving(id, 1))
    for tab in [discussing(wes, id, 1), own_conversation(ann)] {
      wait(5s)
      tab.close()
    }

    wes.send(restoring(id, 1))
    expect unopened(ann) == 0 and wes.send(Server.conversations.waiting()).is_empty()
  })
}

test "someone who is both is the reader in Your verdicts, and a writer in the report"
    with scenarios, test_tabs {
  play(() => {
    (wes, win) = (writer("wes"), writer("win"))
    id = published(wes, "Wi-Fi")
    complain(win, id, 1, :unclear)
    complain(joined("ann"), id, 1, :unclear)
    ask(wes, id, 0, "Which part?")
    (own, ranking) = (own_conversation(win), win.open_tab("/ranking"))
    send_by_form(own, "Step 2")
    own.click("Back to your verdicts")
    expect waiting_in(ranking) == ["Step 2"]
    report = discussing(win, id, 2)
    send_by_form(report, "I'll mend it.")
    expect waiting_in(ranking).is_empty() and navigation_count(own) == ["1"]

    rewritten(win, id, [])
    wait(5s)
    own.click("New message")
    send_by_form(own, "Thanks")
    expect shown_messages(report)
      == ["wes: Which part?", "The reader: Step 2", "win: I'll mend it.", "The reader: Thanks"]
    expect win.send(withdrawing(id, 1, :unclear)) fails e and e.message.contains("saved a version")
    expect not own.is_visible("Withdraw") and standing_and_flags(wes, id) == (2, 0)
  })
}
