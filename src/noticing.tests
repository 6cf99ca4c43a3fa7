// How each side learns that the other has written.
import test_tabs { BrowserTab, css }
import server/scenarios { TestClient, wait }
import ./account { joined }
import ./archive { archiving, restoring }
import ./conversation_screens { own_conversation, shown_messages }
import ./conversations { answer, ask }
import ./main { play }
import ./own_conversations
import ./verdicts { complain, praise }
import ./writing { published, writer }

fn navigation_count(tab: BrowserTab) -> List<Text> {
  wait(5s)
  tab.texts(css("nav .unopened"))
}

fn unopened(reader: TestClient) -> Int { reader.send(Server.own_conversations.unopened()) }

test "a reader's unopened conversations are counted and come first, unless they're archived"
    with scenarios, test_tabs {
  play(() => {
    (wes, ann, bo) = (writer("wes"), joined("ann"), joined("bo"))
    ids = ["Fax", "Mail", "VPN", "Wi-Fi"].map(title => published(wes, title))
    for id in ids[..3] { complain(ann, id, 1, :unclear) }
    praise(ann, ids[3], 1)
    complain(bo, ids[2], 1, :unclear)
    ask(wes, ids[2], 1, "To Bo")
    tab = ann.open_tab("/verdicts")
    expect navigation_count(tab).is_empty()

    for id in [copy ids[0], copy ids[1], copy ids[1]] { ask(wes, id, 0, "Hello") }
    expect navigation_count(tab) == ["2"]
    expect tab.texts(css("li .title")) == ["Mail", "Fax", "Wi-Fi", "VPN"]
    wes.send(archiving(ids[1], 1))
    expect navigation_count(tab) == ["1"]
    expect tab.texts(css("li .title")) == ["Fax", "Wi-Fi", "VPN", "Mail (archived)"]
    wes.send(restoring(ids[1], 1))
    expect navigation_count(tab) == ["2"]

    tab.click(css("li:nth-child(1) a.button", text: "New message"))
    expect navigation_count(tab) == ["1"]
    tab.click("Back to your verdicts")
    expect tab.texts(css("li .title")) == ["Fax", "Wi-Fi", "VPN", "Mail"]
    expect tab.texts(css("li a.button")) == ["New message", "Conversation"]
  })
}

test "a message is opened only once it has been shown" with scenarios, test_tabs {
  play(() => {
    (wes, ann) = (writer("wes"), joined("ann"))
    id = published(wes, "Wi-Fi")
    complain(ann, id, 1, :unclear)
    ask(wes, id, 0, "One")
    ask(wes, id, 0, "Two")
    ann.send(Server.own_conversations.mark_opened(id, 1, 1))
    expect ann.send(Server.own_conversations.mark_opened(id, 1, 3)) fails e and e.kind is :invalid
    expect unopened(ann) == 1

    tab = own_conversation(ann)
    ask(wes, id, 0, "Three")
    expect navigation_count(tab).is_empty() and shown_messages(tab).size == 3
    ann.send(Server.own_conversations.mark_opened(id, 1, 1))
    tab.hide()
    answer(ann, id, 1, "Four")
    expect unopened(ann) == 0

    ask(wes, id, 0, "Five")
    wait(1m)
    expect unopened(ann) == 1
    tab.show()
    expect navigation_count(tab).is_empty() and shown_messages(tab).size == 5
  })
}
