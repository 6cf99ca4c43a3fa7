import tasks
import server/scenarios { TestClient, anonymous }
import ./helpers {
  answer, answers_of, archiving, ask, complain, confirming, gone_back, heard_by, joined, published,
  revised, revising, rewriting, rewritten, signed_in, standing_and_flags, ticks_by_version,
  wifi_article, withdrawing, writer,
}
import ./library
import ./main { play }
import ./report

test "going back keeps every earlier version, verdict and conversation" with scenarios {
  play(() => {
    (wes, ann) = (writer("wes"), joined("ann"))
    id = published(wes, "Wi-Fi")
    complain(ann, id, 1, :outdated)
    rewritten(wes, id, [])
    complain(ann, id, 2, :unclear)
    ask(wes, id, 1, "Which part?")
    answer(ann, id, 2, "The end.")
    versions = wes.send(Server.report.overview(id)).versions
    second = wes.send(Server.report.change(id, 2))

    expect gone_back(wes, id, 1) == [(Reason.unclear, 1)]
    expect wes.send(Server.report.overview(id)).versions[1..] == versions
    expect wes.send(Server.report.change(id, 2)) == second
    expect second.before == wes.send(Server.report.change(id, 3)).after
    expect answers_of(ann).sorted_by(it => it.0)
      == [(1, :failed(:outdated)), (2, :failed(:unclear))]
    expect heard_by(ann, id, 2) == ["wes: Which part?", "The reader: The end."]
  })
}

test "a late complaint is about the version that its reader had" with scenarios {
  play(() => {
    (wes, ann, bo) = (writer("wes"), joined("ann"), joined("bo"))
    id = published(wes, "Wi-Fi")
    for _ in 2..=3 { rewritten(wes, id, []) }
    complain(ann, id, 1, :unclear)
    complain(ann, id, 2, :outdated)
    complain(bo, id, 3, :unclear)
    expect gone_back(wes, id, 1) == [(Reason.outdated, 1)]
    expect standing_and_flags(wes, id) == (2, 0)
  })
}

test "a complaint about other words that no longer stands doesn't hold its reason back"
    with scenarios {
  play(() => {
    (wes, ann, bo) = (writer("wes"), joined("ann"), joined("bo"))
    id = published(wes, "Wi-Fi")
    complain(ann, id, 1, :outdated)
    complain(bo, id, 1, :unclear)
    bo.send(withdrawing(id, 1, :unclear))
    rewritten(wes, id, [:outdated])
    rewritten(wes, id, [])
    complain(ann, id, 3, :outdated)
    complain(bo, id, 3, :unclear)
    expect gone_back(wes, id, 2) == [(Reason.outdated, 1), (Reason.unclear, 1)]
    expect standing_and_flags(wes, id) == (0, 0)
  })
}

test "an earlier version's complaint holds its reason back if its title and text are the same"
    with scenarios {
  title = each("Wi-Fi", "WLAN")
  play(() => {
    (wes, ann) = (writer("wes"), joined("ann"))
    id = published(wes, "Wi-Fi")
    complain(ann, id, 1, :outdated)
    rewritten(wes, id, [:outdated])
    revised(wes, id, [], it => it = Content { ..wifi_article, title })
    rewritten(wes, id, [])
    complain(ann, id, 4, :outdated)
    expect gone_back(wes, id, 3) == if title == "WLAN" { [(Reason.outdated, 1)] } else { [] }
  })
}

test "going back over a change of spacing or topic ticks nothing" with scenarios {
  second = each(
    Content { ..wifi_article, topic: "Office" },
    Content { ..wifi_article, body: "Pick  Office." },
  )
  play(() => {
    wes = writer("wes")
    id = published(wes, "Wi-Fi")
    _ = wes.send(rewriting(id, wifi_article, second, []))
    complain(joined("ann"), id, 2, :off_topic)
    expect wes.send(Server.going_back.confirm(id, 1, 2, [:off_topic])) fails e
      and e.message.contains("cures nothing")

    expect gone_back(wes, id, 1).is_empty() and standing_and_flags(wes, id) == (1, 0)
    expect wes.send(Server.library.article(id)).content == wifi_article
  })
}

test "a named reason is ticked even if its complaints have been withdrawn since" with scenarios {
  play(() => {
    (wes, ann) = (writer("wes"), joined("ann"))
    id = published(wes, "Wi-Fi")
    rewritten(wes, id, [])
    complain(ann, id, 2, :unclear)
    shown = wes.send(Server.going_back.plan(id, 1))
    ann.send(withdrawing(id, 2, :unclear))
    wes.send(confirming(id, shown))
    expect ticks_by_version(wes, id) == [[], [], [:unclear]]
  })
}

test "a complaint about the chosen version isn't set aside, however late it comes" with scenarios {
  play(() => {
    wes = writer("wes")
    id = published(wes, "Wi-Fi")
    rewritten(wes, id, [])
    complain(joined("ann"), id, 2, :unclear)
    shown = wes.send(Server.going_back.plan(id, 1))
    complain(joined("bo"), id, 1, :unclear)
    expect wes.send(confirming(id, shown)) fails e and e.message.contains("start again")
    expect gone_back(wes, id, 1).is_empty() and standing_and_flags(wes, id) == (2, 0)
  })
}

const cures_nothing = "Version 1 differs only in spacing or topic, so it cures nothing."

const sets_aside_older =
  "That would now set aside a complaint about version 1 or an earlier one. Please start again."

const has_had_it =
  "Version 1's title and text have had one of those complaints too. Please start again."

test "a tick that's refused is told why" with scenarios {
  (second, cures, refusal) = each<(Content, List<Reason>, Text)>(
    (Content { ..wifi_article, topic: "Office" }, [], cures_nothing),
    (Content { ..wifi_article, body: "Ask." }, [], sets_aside_older),
    (Content { ..wifi_article, body: "Ask." }, [:outdated], has_had_it),
  )

  play(() => {
    wes = writer("wes")
    id = published(wes, "Wi-Fi")
    complain(joined("ann"), id, 1, :outdated)
    _ = wes.send(rewriting(id, wifi_article, second, cures))
    expect wes.send(Server.going_back.confirm(id, 1, 2, [:outdated])) fails e
      and e.message == refusal
  })
}

test "when two ticks are refused, the older complaint is named whichever tick it's for"
    with scenarios {
  cured = each(Reason.outdated, Reason.unclear)
  play(() => {
    wes = writer("wes")
    id = published(wes, "Wi-Fi")
    complain(joined("ann"), id, 1, :outdated)
    complain(joined("bo"), id, 1, :unclear)
    rewritten(wes, id, [cured])
    expect wes.send(Server.going_back.confirm(id, 1, 2, [:outdated, :unclear])) fails e
      and e.message == sets_aside_older
  })
}

test "a rewrite and going back both save each tick once, in the reasons' order" with scenarios {
  play(() => {
    wes = writer("wes")
    id = published(wes, "Wi-Fi")
    ticks: List<Reason> = [:off_topic, :unclear, :off_topic]
    rewritten(wes, id, ticks)
    wes.send(Server.going_back.confirm(id, 1, 2, ticks))
    expect ticks_by_version(wes, id) == [[], [:unclear, :off_topic], [:unclear, :off_topic]]
  })
}

test "only a writer can go back, and only to an earlier version of a published article"
    with scenarios {
  play(() => {
    (wes, ann) = (writer("wes"), joined("ann"))
    id = published(wes, "Wi-Fi")
    rewritten(wes, id, [])
    expect_refusal(ann, id, 1, :forbidden)
    expect_refusal(anonymous(), id, 1, :signed_out)
    expect_refusal(wes, id, 2, :invalid)
    expect_refusal(wes, "unknown", 1, :not_found)
    for version in [-1, 0, 3] { expect_refusal(wes, id, version, :not_found) }
    wes.send(archiving(id, 2))
    expect_refusal(wes, id, 1, :not_found)
    expect ticks_by_version(wes, id).size == 2
  })
}

// The article has two versions.
fn expect_refusal(caller: TestClient, id: Str, version: Int, kind: calls.CallErrorKind) {
  expect caller.send(Server.going_back.plan(id, version)) fails e and e.kind == kind
  expect caller.send(Server.going_back.confirm(id, version, 2, [])) fails e and e.kind == kind
}

test "of three writers who go back or rewrite at once, only one succeeds" with scenarios {
  play(() => {
    writers = ["wes", "win", "wyn"].map(name => writer(name))
    id = published(writers[0], "Wi-Fi")
    for _ in 2..=3 { rewritten(writers[0], id, []) }
    rewrite = revising(writers[0], id, [], it => it.body = "Ask.")
    replies = simulate(only: [], () => tasks.map_index(3, i => match i {
      0 => writers[i].post_call(rewrite)
      else => writers[i].post_call(Server.going_back.confirm(id, i, 3, []))
    }))

    expect replies.count(reply => reply.status() == 200) == 1
    expect anonymous().send(Server.library.article(id)).version == 4
  })
}

test "going back is saved once, even if the server crashes or its disk fails" with scenarios {
  play(() => {
    admin = signed_in("admin")
    id = published(admin, "Wi-Fi")
    rewritten(admin, id, [])
    sender = admin.with_header("idempotency-key", "one-return")
    call = Server.going_back.confirm(id, 1, 2, [])
    _ = simulate(() => sender.post_call(call))
    sender.send(call)
    expect anonymous().send(Server.library.article(id)).version == 3
  })
}
