import tasks
import test_tabs { css }
import extra/data_table { Query }
import server/scenarios { anonymous, kill, start, wait }
import ./complaints
import ./helpers {
  address_of, answers_of, archiving, complain, invited, joined, praise, published, revised,
  revising, rewritten, signed_in, writer,
}
import ./main { play }
import ./people
import ./ranking

test "a reader has one verdict per version, and can change it until a rewrite" with scenarios {
  play(() => {
    (wes, ann) = (writer("wes"), joined("ann"))
    id = published(wes, "Wi-Fi")
    praise(ann, id, 1)
    complain(ann, id, 1, :unclear)
    rewritten(wes, id, [:unclear])
    expect praise(ann, id, 1) fails e and e.message.contains("your verdict on it can't change")
    praise(ann, id, 2)

    kill()
    start([])
    expect answers_of(ann) == [(2, :helpful), (1, :failed(:unclear))]
  })
}

test "a writer's verdict is their own, and never on an article that they wrote" with scenarios {
  play(() => {
    (wes, win, ann) = (writer("wes"), writer("win"), joined("ann"))
    id = published(wes, "Wi-Fi")
    complain(ann, id, 1, :outdated)
    expect praise(wes, id, 1) fails e and e.message == own_article
    praise(win, id, 1)
    rewritten(win, id, [])
    expect praise(wes, id, 2) fails e and e.message == own_article
    expect answers_of(ann) == [(1, :failed(:outdated))]
    expect answers_of(win) == [(1, :helpful)] and answers_of(wes).is_empty()
  })
}

const own_article = "You can't rate an article once you've saved a version of it."

test "nobody rates an article after saving a version of it, whatever their role" with scenarios {
  play(() => {
    (wes, win, wyn) = (writer("wes"), writer("win"), writer("wyn"))
    id = published(wes, "Wi-Fi")
    revised(win, id, [], it => it.topic = "Office")
    expect praise(wes, id, 2) fails e and e.message == own_article
    expect praise(win, id, 1) fails e and e.message == own_article
    signed_in("admin").send(Server.people.set_role(address_of("wes"), :reader))
    expect praise(wes, id, 2) fails e and e.message == own_article

    praise(wyn, id, 2)
    praise(wes, published(wyn, "VPN"), 1)
    expect answers_of(wyn) == [(2, :helpful)] and answers_of(wes) == [(1, :helpful)]
  })
}

test "a writer's earlier complaint stays, but they aren't asked about its cure"
    with scenarios, test_tabs {
  play(() => {
    (wes, win) = (writer("wes"), writer("win"))
    id = published(wes, "Wi-Fi")
    complain(win, id, 1, :unclear)
    rewritten(win, id, [])
    rewritten(wes, id, [])
    expect wes.send(Server.ranking.articles())[0].standing == 1
    expect win.send(Server.verdicts.mine()).map(it => it.awaits_verdict) == [false]
    tab = win.open_tab("/verdicts")
    expect tab.texts(css("li .badge")) == ["Unclear"] and tab.is_visible("Still standing")

    rewritten(wes, id, [:unclear])
    wait(5s)
    expect tab.is_visible("Version 4 was meant to cure this") and not tab.is_visible("Did it work?")
  })
}

test "a verdict needs an account, and a version that exists" with scenarios {
  play(() => {
    (id, ann) = (published(writer("wes"), "Wi-Fi"), joined("ann"))
    expect praise(anonymous(), id, 1) fails e and e.kind is :signed_out
    expect praise(ann, "nothing", 1) fails e and e.kind is :not_found
    for version in [-1, 0, 2, Int.max_value()] {
      expect praise(ann, id, version) fails e and e.message == "That article has no such version."
    }
  })
}

test "a replaced version takes a first verdict for a day, which isn't set aside" with scenarios {
  play(() => {
    (wes, ann, bo) = (writer("wes"), joined("ann"), joined("bo"))
    id = published(wes, "Wi-Fi")
    wait(2h)
    rewritten(wes, id, [:outdated])
    wait(23h)
    complain(ann, id, 1, :outdated)
    expect ann.send(Server.verdicts.mine())[0].set_aside_by is none

    rewritten(wes, id, [:outdated])
    expect ann.send(Server.verdicts.mine())[0].set_aside_by == 3
    wait(61m)
    expect complain(bo, id, 1, :outdated) fails e and e.message.contains("over a day ago")
  })
}

test "verdicts that race each other and a rewrite leave each reader with one" with scenarios {
  play(() => {
    (wes, readers) = (writer("wes"), [joined("ann"), joined("bo")])
    id = published(wes, "Wi-Fi")
    cure = revising(wes, id, [:unclear], it => it.body = "Ask.")
    simulate(only: [], () => {
      _ = tasks.map_index(5, i => match i {
        0 => wes.post_call(cure)
        1 | 2 => readers[i - 1].post_call(Server.verdicts.give(id, 1, :helpful, ""))
        else => readers[i - 3].post_call(Server.verdicts.give(id, 1, :failed(:unclear), ""))
      })
    })

    for reader in readers { expect answers_of(reader) is [(1, _)] }
  })
}

test "a complaint that races a cure is set aside or late, and never raises a flag" with scenarios {
  play(() => {
    (admin, ann) = (signed_in("admin"), joined("ann"))
    id = published(admin, "Wi-Fi")
    cure = revising(admin, id, [:unclear], it => it.body = "Ask.")
    replies = simulate(only: [], () => tasks.map_index(2, i => match i {
      0 => admin.post_call(cure)
      else => ann.post_call(Server.verdicts.give(id, 1, :failed(:unclear), ""))
    }))

    expect replies.map(reply => reply.status()) == [200, 200]
    complaint = admin.send(Server.complaints.list(id, Query {})).rows[0]
    expect complaint.set_aside_by == if complaint.is_late { none } else { 2 }
    row = admin.send(Server.ranking.articles())[0]
    expect row.standing == Int(complaint.is_late) and row.flags == 0
  })
}

test "a verdict that races its own reader's rewrite is saved only if it comes first"
    with scenarios {
  play(() => {
    (admin, wes) = (signed_in("admin"), writer("wes"))
    id = published(admin, "Wi-Fi")
    rewrite = revising(wes, id, [], it => it.body = "Ask.")
    replies = simulate(only: [], () => tasks.map_index(2, i => match i {
      0 => wes.post_call(rewrite)
      else => wes.post_call(Server.verdicts.give(id, 1, :failed(:unclear), ""))
    }))

    saved = admin.send(Server.complaints.list(id, Query {})).rows
    expect replies.map(reply => reply.status()) == [200, if saved.is_empty() { 403 } else { 200 }]
    expect saved.all(complaint => not complaint.is_late)
  })
}

test "a verdict that races the archiving is saved just if its reader is told so" with scenarios {
  play(() => {
    (admin, ann) = (signed_in("admin"), joined("ann"))
    id = published(admin, "Wi-Fi")
    replies = simulate(only: [], () => tasks.map_index(2, i => match i {
      0 => admin.post_call(archiving(id, 1))
      else => ann.post_call(Server.verdicts.give(id, 1, :helpful, ""))
    }))

    is_saved = answers_of(ann) == [(1, :helpful)]
    expect replies.map(reply => reply.status()) == [200, if is_saved { 200 } else { 404 }]
  })
}

test "disabling a critic stops their verdicts, and leaves those that they gave" with scenarios {
  play(() => {
    (admin, ann) = (signed_in("admin"), invited("ann"))
    id = published(admin, "Wi-Fi")
    rewritten(admin, id, [:unclear])
    complain(ann, id, 2, :unclear)
    admin.send(Server.people.set_disabled(address_of("ann"), true))
    expect praise(ann, id, 2) fails e and e.kind is :signed_out
    expect admin.send(Server.ranking.articles()).map(it => (it.standing, it.flags)) == [(1, 1)]
  })
}

test "a reader sees what came of their own verdicts, and is asked about a cure"
    with scenarios, test_tabs {
  play(() => {
    (wes, ann, bo) = (writer("wes"), joined("ann"), joined("bo"))
    (wifi, vpn, mail) = (published(wes, "Wi-Fi"), published(wes, "VPN"), published(wes, "Mail"))
    complain(ann, wifi, 1, :outdated)
    praise(ann, mail, 1)
    complain(ann, vpn, 1, :unclear)
    for id in [copy wifi, vpn] { rewritten(wes, id, [:outdated]) }

    tab = ann.open_tab("/verdicts")
    expect tab.texts(css("li .title")) == ["VPN", "Mail", "Wi-Fi"]
    expect tab.texts(css("li .badge")) == ["Unclear", "Helpful", "Outdated"]
    expect tab.texts(css("li .status")) == ["Still standing", "Version 2 was meant to cure this"]
    tab.click("Did it work?")
    expect tab.address() == "/articles/{wifi}"
    tab.click("Yes")
    tab.click("Your verdicts")
    expect tab.count(css("li .title")) == 4 and not tab.is_visible("Did it work?")
    expect bo.open_tab("/verdicts").has_text(css("main"), "You haven't rated anything yet.")
  })
}

test "a reader is asked about a cure until they've rated it or a later version"
    with scenarios, test_tabs {
  play(() => {
    (wes, readers) = (writer("wes"), [joined("ann"), joined("bo"), joined("cy")])
    id = published(wes, "Wi-Fi")
    for reader in readers { complain(reader, id, 1, :unclear) }
    rewritten(wes, id, [])
    praise(readers[0], id, 2)
    rewritten(wes, id, [:unclear])
    praise(readers[1], id, 3)
    rewritten(wes, id, [])
    praise(readers[2], id, 4)
    rewritten(wes, id, [])
    expect readers.map(reader => reader.open_tab("/verdicts").is_visible("Did it work?"))
      == [true, false, false]
  })
}
