import tasks
import server/scenarios { TestClient, anonymous }
import ./helpers {
  complain, joined, only_spacing, published, rewriting, rewritten, signed_in, wifi_article, writer,
}
import ./library
import ./main { play }
import ./ranking

test "a rewrite becomes the version that everyone reads" with scenarios {
  play(() => {
    id = published(writer("wes"), " Wi-Fi ")
    expect anonymous().send(Server.library.article(id)).content == wifi_article
    rewritten(writer("win"), id, [:unclear, :outdated, :unclear])
    page = anonymous().send(Server.library.article(id))
    expect (page.version, page.author) == (2, "win")
    expect page.content.body == "Pick Office. Then wait."
  })
}

test "only a writer can publish or rewrite" with scenarios {
  play(() => {
    (id, ann) = (published(signed_in("admin"), "Wi-Fi"), joined("ann"))
    changed = Content { ..wifi_article, body: "Buy my pills." }
    expect ann.send(Server.writing.publish(wifi_article)) fails e and e.kind is :forbidden
    expect ann.send(rewriting(id, wifi_article, changed, [])) fails e and e.kind is :forbidden
    expect anonymous().send(Server.writing.publish(wifi_article)) fails e and e.kind is :signed_out
  })
}

test "a rewrite has to change something, and a cure has to change the words" with scenarios {
  play(() => {
    wes = writer("wes")
    id = published(wes, "Wi-Fi")
    padded = Content { ..wifi_article, body: "Pick Office.\n\u{a0}" }
    moved = Content { ..wifi_article, topic: "Office" }
    expect wes.send(rewriting(id, wifi_article, padded, [])) fails e
      and e.message == "Nothing has changed, so there's nothing to save."
    for changed in [padded, copy moved] {
      expect wes.send(rewriting(id, wifi_article, changed, [:unclear])) fails e
        and e.message == only_spacing
    }

    expect wes.send(rewriting(id, wifi_article, moved, [])).content.topic == "Office"
  })
}

// For a scene that has one article.
fn version_and_standing(author: TestClient) -> (Int, Int) {
  row = author.send(Server.ranking.articles())[0]
  (row.version, row.standing)
}

test "an extra space cures nothing, but can be saved without ticks" with scenarios {
  play(() => {
    (wes, menu) = (writer("wes"), Content { ..wifi_article, body: "Open the menu." })
    id = wes.send(Server.writing.publish(menu))
    complain(joined("ann"), id, 1, :unclear)
    doubled = Content { ..menu, body: "Open  the menu." }
    unbroken = Content { ..menu, body: "Open\u{a0}the menu." }
    for changed in [copy doubled, unbroken, Content { ..doubled, topic: "Office" }] {
      expect wes.send(rewriting(id, menu, changed, [:unclear])) fails e
        and e.message == only_spacing
    }

    expect version_and_standing(wes) == (1, 1)
    expect wes.send(rewriting(id, menu, doubled, [])).content == doubled
    expect version_and_standing(wes) == (2, 1)
  })
}

test "a blank line or an indent cures nothing, but splitting a word or a line can" with scenarios {
  cure = each("Type ipconfig /all.\nWait. Press Enter.", "Type ipconfig/all.\nWait.\nPress Enter.")
  play(() => {
    (wes, first) =
      (writer("wes"), Content { ..wifi_article, body: "Type ipconfig/all.\nWait. Press Enter." })
    id = wes.send(Server.writing.publish(first))
    complain(joined("ann"), id, 1, :unclear)
    for line_break in ["\n\n", "\n  "] {
      changed = Content { ..first, body: first.body.replace("\n", line_break) }
      expect wes.send(rewriting(id, first, changed, [:unclear])) fails e
        and e.message == only_spacing
    }

    _ = wes.send(rewriting(id, first, Content { ..first, body: cure }, [:unclear]))
    expect version_and_standing(wes) == (2, 0)
  })
}

test "of three writers who rewrite one version at once, only one succeeds" with scenarios {
  play(() => {
    writers = ["wes", "win", "wyn"].map(name => writer(name))
    id = published(writers[0], "Wi-Fi")
    simulate(only: [], () => {
      replies = tasks.map_index(writers.size, i => {
        changed = Content { ..wifi_article, body: "Pick network {i}." }
        writers[i].post_call(rewriting(id, wifi_article, changed, []))
      })

      expect replies.count(reply => reply.status() == 200) == 1
    })

    expect anonymous().send(Server.library.article(id)).version == 2
  })
}

test "a rewrite is saved once, even if the server crashes or its disk fails" with scenarios {
  play(() => {
    id = published(signed_in("admin"), "Wi-Fi")
    sender = signed_in("admin").with_header("idempotency-key", "one-rewrite")
    call = rewriting(id, wifi_article, Content { ..wifi_article, body: "Ask." }, [])
    _ = simulate(() => sender.post_call(call))
    _ = sender.send(call)
    expect anonymous().send(Server.library.article(id)).version == 2
  })
}
