// Conversations, through the page.
import test_tabs { BrowserTab, css }
import server/scenarios { wait }
import ./helpers {
  answer, archiving, ask, complain, discussing, heard_by, joined, own_conversation, praise,
  published, revised, rewritten, send_by_form, shown_messages, signed_in, standing_and_flags,
  withdraw_by_form, withdrawing, writer,
}
import ./main { play }
import ./old_store { play_on_old_store }
import ./ranking

test "a message reaches the complaint that its writer chose, however the others change"
    with scenarios, test_tabs {
  play(() => {
    (wes, ann, bo, cy) = (writer("wes"), joined("ann"), joined("bo"), joined("cy"))
    id = published(wes, "Wi-Fi")
    for reader in [copy ann, copy bo, copy cy] {
      complain(reader, id, 1, :unclear)
      wait(1m)
    }

    (to_bo, to_cy) = (discussing(wes, id, 2), discussing(wes, id, 1))
    to_bo.type("Your message", "Which part?")
    complain(ann, id, 1, :outdated)
    wait(5s)
    to_bo.click("Send")
    expect heard_by(bo, id, 1) == ["wes: Which part?"] and to_bo.value("Your message") == ""

    to_cy.type("Your message", "And you?")
    praise(cy, id, 1)
    for _ in 0..2 {
      wait(5s)
      to_cy.click("Send")
      expect to_cy.count(css(".form-error")) == 1 and to_cy.value("Your message") == "And you?"
    }

    expect heard_by(ann, id, 1).is_empty() and heard_by(cy, id, 1).is_empty()

    praise(bo, id, 1)
    own = own_conversation(bo)
    send_by_form(own, "Step <b>2</b>")
    send_by_form(to_bo, "Thank you.")
    for tab in [to_bo, own] {
      expect tab.texts(css(".at-start .badge")) == ["Unclear"]
      expect tab.texts(css(".now .badge")) == ["Helpful"]
      expect shown_messages(tab)
        == ["wes: Which part?", "The reader: Step <b>2</b>", "wes: Thank you."]
    }
  })
}

test "a conversation shows how its complaint began only if the answer or the comment differs"
    with scenarios, test_tabs {
  play(() => {
    (wes, ann) = (writer("wes"), joined("ann"))
    id = published(wes, "Wi-Fi")
    complain(ann, id, 1, :unclear, comment: "Which?")
    ask(wes, id, 0, "Hello")
    tabs = [discussing(wes, id, 1), own_conversation(ann)]
    expect_shown(tabs, now: ["Unclear", "Which?"], at_start: [])
    ann.send(withdrawing(id, 1, :unclear, comment: "Which?"))
    expect_shown(tabs, now: ["Unclear", "Which?"], at_start: [])
    complain(ann, id, 1, :outdated, comment: "Which?")
    expect_shown(tabs, now: ["Outdated", "Which?"], at_start: ["Unclear", "Which?"])
    complain(ann, id, 1, :unclear)
    expect_shown(tabs, now: ["Unclear"], at_start: ["Unclear", "Which?"])
    complain(ann, id, 1, :unclear, comment: "Which?")
    rewritten(wes, id, [:unclear])
    expect_shown(tabs, now: ["Unclear", "Which?"], at_start: [])
  })
}

// Each list has a reason, and then any comment.
fn expect_shown(tabs: [BrowserTab], now: List<Text>, at_start: List<Text>) {
  wait(5s)
  for tab in tabs {
    expect tab.texts(css(".now .badge")) + tab.texts(css(".now q")) == now
    expect tab.texts(css(".at-start .badge")) + tab.texts(css(".at-start q")) == at_start
    expect tab.is_visible("The complaint when this began") != at_start.is_empty()
  }
}

test "a complaint in the report offers its conversation once it has one" with scenarios, test_tabs {
  play(() => {
    (wes, ann, bo) = (writer("wes"), joined("ann"), joined("bo"))
    (id, other) = (published(wes, "Wi-Fi"), published(wes, "VPN"))
    for reader in [copy ann, bo] { complain(reader, id, 1, :unclear) }
    complain(ann, other, 1, :unclear)
    tab = wes.open_tab("/ranking/{id}")
    expect tab.texts(css("td a")) == ["Discuss", "Discuss"]

    ask(wes, id, 0, "To Ann")
    rewritten(wes, id, [])
    complain(ann, id, 2, :unclear)
    wait(5s)
    expect tab.texts(css("td a")) == ["Discuss", "Discuss", "Conversation"]
    tab.click(css("td a", text: "Conversation"))
    expect shown_messages(tab) == ["wes: To Ann"]
    tab.visit("/ranking/{other}")
    expect tab.texts(css("td a")) == ["Discuss"]
  })
}

test "a complaint on the report's second page offers its conversation" with scenarios, test_tabs {
  play(() => {
    wes = writer("wes")
    id = published(wes, "Wi-Fi")
    for number in 1..=26 { complain(joined("reader{number}"), id, 1, :unclear) }
    ask(wes, id, 0, "Hello")
    tab = wes.open_tab("/ranking/{id}")
    expect tab.texts(css("td a")) == List.filled(25, "Discuss")
    tab.click("Next page")
    expect tab.texts(css("td a")) == ["Conversation"]
  })
}

test "every screen quotes a comment, unless it's blank" with scenarios, test_tabs {
  (comment, quotes) = each(("Which?", 1), ("   ", 0))
  play(() => {
    (wes, ann) = (writer("wes"), joined("ann"))
    id = published(wes, "Wi-Fi")
    complain(ann, id, 1, :unclear, comment: comment)
    ask(wes, id, 0, "Hello")
    tabs = [
      ann.open_tab("/articles/{id}"),
      ann.open_tab("/verdicts"),
      own_conversation(ann),
      discussing(wes, id, 1),
      wes.open_tab("/ranking/{id}"),
      wes.open_tab("/ranking/{id}?tab=conversations"),
      wes.open_tab("/ranking/{id}/rewrite"),
    ]

    for tab in tabs {
      expect tab.has_text(css("main"), "Unclear") and tab.count(css("q")) == quotes
    }
  })
}

test "a reader sees the title that they rated, and writers see the current one"
    with scenarios, test_tabs {
  play(() => {
    (wes, ann) = (writer("wes"), joined("ann"))
    id = published(wes, "Wi-Fi")
    complain(ann, id, 1, :unclear)
    ask(wes, id, 0, "Which part?")
    answer(ann, id, 1, "Step 2")
    revised(wes, id, [], it => it.title = "WLAN")
    for tab in [ann.open_tab("/verdicts"), own_conversation(ann)] {
      expect tab.texts(css("li .title")) == ["Wi-Fi"]
    }

    expect wes.open_tab("/ranking").texts(css(".waiting a")) == ["WLAN"]
    expect discussing(wes, id, 1).texts(css("h1")) == ["WLAN"]
  })
}

test "the report lists all of its article's conversations, whatever their verdicts become"
    with scenarios, test_tabs {
  play(() => {
    (wes, ann, bo, cy) = (writer("wes"), joined("ann"), joined("bo"), joined("cy"))
    (id, other) = (published(wes, "Wi-Fi"), published(wes, "VPN"))
    complain(ann, other, 1, :off_topic)
    ask(wes, other, 0, "Elsewhere")
    for reader in [copy ann, copy bo, cy] { complain(reader, id, 1, :unclear, comment: "Which?") }
    tab = wes.open_tab("/ranking/{id}")
    tab.click("Conversations")
    expect tab.is_visible("No writer has answered a complaint yet.")

    ask(wes, id, 0, "To Ann")
    ask(wes, id, 1, "To Bo")
    answer(ann, id, 1, "From Ann")
    complain(ann, id, 1, :outdated, comment: "The menu")
    praise(bo, id, 1)
    wait(5s)
    expect tab.texts(css("td .badge")) == ["Unclear", "Outdated", "Unclear", "Helpful"]
    expect tab.texts(css("td q")) == ["Which?", "Which?"]
    expect tab.texts(css("td:nth-child(5)")) == ["2", "1"]
    tab.click(css("tbody tr:nth-child(2) a"))
    expect shown_messages(tab) == ["wes: To Bo"]
  })
}

test "a comment that changes under a writer's typing stops their first message once"
    with scenarios, test_tabs {
  is_offline = each(false, true)
  play(() => {
    (wes, ann) = (writer("wes"), joined("ann"))
    id = published(wes, "Wi-Fi")
    complain(ann, id, 1, :unclear, comment: "Which?")
    tab = discussing(wes, id, 1)
    tab.type("Your message", "The first.")
    if is_offline { tab.set_network(:offline) }
    complain(ann, id, 1, :unclear, comment: "Where?")
    wait(2s)
    tab.click("Send")
    tab.set_network(:ok)
    wait(40s)
    expect heard_by(ann, id, 1).is_empty() and tab.value("Your message") == "The first."
    expect tab.texts(css(".now q")) == ["Where?"] and tab.count(css(".form-error")) == 1
    tab.click("Send")
    expect shown_messages(tab) == ["wes: The first."]
  })
}

test "two first messages make one conversation, and a retry sends nothing twice"
    with scenarios, test_tabs {
  play(() => {
    (wes, win, ann) = (writer("wes"), writer("win"), joined("ann"))
    id = published(wes, "Wi-Fi")
    complain(ann, id, 1, :outdated)
    (first, second) = (discussing(wes, id, 1), discussing(win, id, 1))
    second.type("Your message", "Two")
    first.set_network(:lost_reply(1))
    send_by_form(first, "One")
    second.click("Send")

    own = own_conversation(ann)
    expect own.has_text(css("form"), "It will bear “The reader”.")
    send_by_form(own, "  ")
    expect own.is_visible("Enter a message of up to 500 characters.")
    own.set_network(:lost_reply(1))
    send_by_form(own, "Three")
    wait(45s)
    expect shown_messages(own) == ["wes: One", "win: Two", "The reader: Three"]
  })
}

test "a conversation that's full or archived can be read, and has no form"
    with scenarios, test_tabs {
  is_archived = each(false, true)
  play(() => {
    (wes, ann) = (writer("wes"), joined("ann"))
    id = published(wes, "Wi-Fi")
    complain(ann, id, 1, :unclear)
    ask(wes, id, 0, "Hello")
    if is_archived {
      wes.send(archiving(id, 1))
    } else {
      for _ in 2..=50 { answer(ann, id, 1, "Hi") }
    }

    own = own_conversation(ann)
    expect own.is_visible("Withdraw") != is_archived
    for tab in [discussing(wes, id, 1), own] {
      expect shown_messages(tab).size == if is_archived { 1 } else { 50 }
      expect tab.count(css("textarea")) == 0
      expect tab.has_text(css(".alert"), if is_archived { "is archived" } else { "is full" })
    }
  })
}

test "a complaint from before there were conversations can be answered and withdrawn"
    with scenarios, test_tabs {
  play_on_old_store(() => {
    wes = signed_in("wes")
    id = copy wes.send(Server.ranking.articles())[0].id
    expect standing_and_flags(wes, id) == (12, 0)
    tab = discussing(wes, id, 8)
    expect tab.texts(css(".now q")) == ["Comment 5"]
    send_by_form(tab, "Which part?")
    readers = List.filled_by(12, i => signed_in("reader{i + 1}"))
    for i, reader in readers { expect heard_by(reader, id, 1).size == Int(i == 4) }
    withdraw_by_form(own_conversation(readers[4]), 1)

    tab.visit("/ranking/{id}/rewrite")
    tab.type("Text", "Pick Gu")
    tab.click("Unclear")
    tab.click("Read all 11 comments")
    expect tab.is_visible("11 standing")
    expect tab.texts(css("fieldset q"))
      == [12, 11, 10, 9, 8, 7, 6, 4, 3, 2, 1].map(n => "Comment {n}")
    expect tab.value("Text") == "Pick Gu" and tab.is_checked("Unclear")
  })
}
