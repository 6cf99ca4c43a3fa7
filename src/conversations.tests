import json
import tasks
import server/scenarios { anonymous, checkpoint, wait }
import ../share/reasons { Reason }
import ./helpers {
  address_of, answer, archiving, ask, complain, complaints_on, heard_by, invited, joined, praise,
  published, restoring, rewritten, signed_in, starting, withdrawing, writer,
}
import ./main { play }
import ./own_conversations
import ./people
import ./report
import ./verdicts

test "only writers, admins and its own reader can read or add to a conversation" with scenarios {
  play(() => {
    (wes, admin, ann, bo) = (writer("wes"), signed_in("admin"), joined("ann"), joined("bo"))
    id = published(wes, "Wi-Fi")
    complain(ann, id, 1, :unclear, comment: "Which profile?")
    complain(bo, id, 1, :unclear, comment: "Which profile?")
    (seen, since) = (copy complaints_on(wes, id)[0], checkpoint())
    expect answer(ann, id, 1, "Hello?") fails e and e.kind is :not_found
    expect ann.send(starting(id, seen, "Hello?")) fails e and e.kind is :forbidden
    expect wes.send(Server.conversations.reply(id, 1, 1, "Hello?")) fails e and e.kind is :not_found

    ask(wes, id, 0, "The first.")
    answer(ann, id, 1, "Found it, thanks.")
    admin.send(Server.conversations.reply(id, 1, 1, "Good."))
    for (outsider, kind) in [
      (copy bo, calls.CallErrorKind.forbidden),
      (anonymous(), calls.CallErrorKind.signed_out),
    ] {
      expect outsider.send(Server.conversations.thread(id, 1, 1)) fails e and e.kind == kind
      expect outsider.send(Server.conversations.reply(id, 1, 1, "Me too")) fails e
        and e.kind == kind
      expect outsider.send(Server.own_conversations.thread(id, 1)) fails _
      expect answer(outsider, id, 1, "Me too") fails _
    }

    expect heard_by(ann, id, 1)
      == ["wes: The first.", "The reader: Found it, thanks.", "Admin: Good."]
    expect wes.send(Server.conversations.thread(id, 1, 1)).transcript
      == ann.send(Server.own_conversations.thread(id, 1)).transcript
    wait(1m)
    expect since.outgoing_calls("MAIL").is_empty()
  })
}

test "a first message is refused just if the reason or the comment has changed" with scenarios {
  change = each(0..=4)
  play(() => {
    (admin, ann) = (signed_in("admin"), joined("ann"))
    id = published(admin, "Wi-Fi")
    complain(ann, id, 1, :unclear, comment: "Which?")
    seen = copy complaints_on(admin, id)[0]
    match change {
      0 => complain(ann, id, 1, :unclear, comment: "Which?")
      1 => ann.send(withdrawing(id, 1, :unclear, comment: "Which?"))
      2 => complain(ann, id, 1, :unclear, comment: "Where?")
      3 => complain(ann, id, 1, :outdated, comment: "Which?")
      else => praise(ann, id, 1)
    }

    expect admin.post_call(starting(id, seen, "Hello")).status()
      == [200, 200, 400, 400, 403][change]
    expect heard_by(ann, id, 1).size == Int(change < 2)
  })
}

test "a writer can write on a complaint that's withdrawn, set aside or late" with scenarios {
  play(() => {
    (wes, readers) = (writer("wes"), [joined("ann"), joined("bo"), joined("cy")])
    id = published(wes, "Wi-Fi")
    for reader in readers[..2] { complain(reader, id, 1, :unclear) }
    readers[0].send(withdrawing(id, 1, :unclear))
    rewritten(wes, id, [:unclear])
    complain(readers[2], id, 1, :unclear)
    readers[2].send(withdrawing(id, 1, :unclear))
    before = wes.send(Server.report.overview(id))
    for i, reader in readers {
      ask(wes, id, i, "To {i}")
      answer(reader, id, 1, "From {i}")
      expect heard_by(reader, id, 1) == ["wes: To {i}", "The reader: From {i}"]
    }

    expect wes.send(Server.report.overview(id)) == before
  })
}

test "a disabled reader's complaint takes a message like any other" with scenarios {
  play(() => {
    (wes, ann) = (writer("wes"), invited("ann"))
    id = published(wes, "Wi-Fi")
    complain(ann, id, 1, :unclear)
    signed_in("admin").send(Server.people.set_disabled(address_of("ann"), true))
    ask(wes, id, 0, "Hello")
    expect wes.send(Server.conversations.thread(id, 1, 1)).transcript?.messages.size == 1
  })
}

test "a conversation takes 50 messages of up to 500 characters, and none while it's archived"
    with scenarios {
  play(() => {
    (wes, ann, bo) = (writer("wes"), joined("ann"), joined("bo"))
    id = published(wes, "Wi-Fi")
    for reader in [copy ann, bo] { complain(reader, id, 1, :unclear) }
    ask(wes, id, 0, "é".repeat(500))
    for text in ["é".repeat(501), "   ", ""] {
      body = json.fill(`{"article_id": ?, "version": 1, "text": ?}`, id, text)
      expect ann.post("/_calls/own_conversations/reply", body).contains("up to 500 characters")
    }

    wes.send(archiving(id, 1))
    archived = "That article has been archived."
    expect answer(ann, id, 1, "Hello") fails e and e.message == archived
    expect wes.send(Server.conversations.reply(id, 1, 1, "Hello")) fails e and e.message == archived
    expect ask(wes, id, 1, "Hello") fails e and e.message == archived
    expect ann.send(withdrawing(id, 1, :unclear)) fails e and e.message == archived
    expect heard_by(ann, id, 1) == ["wes: {"é".repeat(500)}"]
    wes.send(restoring(id, 1))

    for number in 2..=50 { answer(ann, id, 1, "{number}") }
    expect answer(ann, id, 1, "51") fails e and e.message.contains("is full")
    expect ask(wes, id, 0, "51") fails e and e.message.contains("is full")
    expect heard_by(ann, id, 1)[1..] == List.filled_by(49, i => "The reader: {i + 2}")
    ann.send(withdrawing(id, 1, :unclear))
  })
}

test "first messages that race each other make one conversation" with scenarios {
  play(() => {
    (writers, ann) = ([writer("wes"), writer("win")], joined("ann"))
    id = published(writers[0], "Wi-Fi")
    complain(ann, id, 1, :outdated)
    first = starting(id, complaints_on(writers[0], id)[0], "Hello")
    replies = simulate(only: [], () => tasks.map_index(2, i => writers[i].post_call(first)))
    expect replies.map(reply => reply.status()) == [200, 200]
    expect heard_by(ann, id, 1).sorted() == ["wes: Hello", "win: Hello"]
  })
}

test "a first message that races a change of answer is about what its writer saw" with scenarios {
  play(() => {
    (admin, ann) = (signed_in("admin"), joined("ann"))
    id = published(admin, "Wi-Fi")
    complain(ann, id, 1, :unclear)
    first = starting(id, complaints_on(admin, id)[0], "Hello")
    replies = simulate(only: [], () => tasks.map_index(2, i => match i {
      0 => admin.post_call(first)
      else => ann.post_call(Server.verdicts.give(id, 1, :failed(:outdated), ""))
    }))

    found = admin.send(Server.conversations.thread(id, 1, 1))
    expect found.complaint?.reason == Reason.outdated
    expect found.transcript?.grounds.reason
      == if replies[0].status() == 200 { Reason.unclear } else { none }
  })
}
