import extra/data_table { Query }
import server/access_test { Customer }
import server/request_search
import server/scenarios { Reply, TestClient, anonymous, checkpoint, move_clock, wait }
import server/two_worlds
import ./complaints
import ./conversations
import ./helpers {
  address_of, answer, archiving, ask, complain, gone_back, invite_writer, invited, joined,
  mailed_code, post_join, praise, published, restoring, rewritten, signed_in, withdrawing, writer,
}
import ./main { play }
import ./own_conversations
import ./people
import ./verdicts

// This fails if a user can see or change what's another's, or use what's only for staff. It finds
// each export by itself.
test "each route keeps users apart" with scenarios {
  set_time_limit(5m)
  access_test.run(play, set_up_users, [
    :shared("/_calls/account/join"),
    :shared("/_calls/reset/*"),
    :shared("/_calls/library/*"),
    :shared_input("/_calls/verdicts/*", "article_id"),  // Everyone rates the same articles.
    :shared_input("/_calls/own_conversations/*", "article_id"),
  ])
}

// The test above lets a `:shared` route send anything. This one plays a scene twice, changing only
// a secret, and fails if any route then sends an outsider something different.
test "only an admin can tell what a member's email address is" with scenarios {
  set_time_limit(5m)
  two_worlds.run(play, worlds => {
    (admin, bo, wes) = (signed_in("admin"), invited("bo"), writer("wes"))
    _ = worlds.secretly_either(
      owner: admin,
      outsiders: [bo, wes, anonymous()],
      () => admin.post_call(Server.people.invite("Ann", "ann@example.com", :reader)),
      () => admin.post_call(Server.people.invite("Ann", "amy@example.com", :reader)),
    )
  })
}

test "no other reader or visitor can tell that someone has complained" with scenarios {
  set_time_limit(5m)
  two_worlds.run(play, worlds => {
    (ann, bo, id) = (joined("ann"), joined("bo"), published(signed_in("admin"), "Wi-Fi"))
    _ = worlds.secretly(owner: ann, outsiders: [bo, anonymous()], () => {
      ann.post_call(Server.verdicts.give(id, 1, :failed(:unclear), "Which password?"))
    })
  })
}

test "neither a writer nor an admin can tell which reader complained" with scenarios {
  set_time_limit(5m)
  two_worlds.run(play, worlds => {
    (ann, bo, wes) = (joined("ann"), joined("bo"), writer("wes"))
    id = published(wes, "Wi-Fi")
    rewritten(wes, id, [])
    complaint = Server.verdicts.give(id, 2, :failed(:unclear), "Which one?")
    _ = worlds.secretly_either(
      owner: ann,
      outsiders: [wes, signed_in("admin")],
      () => ann.post_call(complaint),
      () => bo.post_call(complaint),
    )

    _ = gone_back(wes, id, 1)
    wes.send(archiving(id, 3))
    wes.send(restoring(id, 3))
  })
}

test "the order of verdicts that came at one moment doesn't tell staff who gave them"
    with scenarios {
  set_time_limit(5m)
  two_worlds.run(play, worlds => {
    (ann, bo, cy, wes) = (joined("ann"), joined("bo"), joined("cy"), writer("wes"))
    id = published(wes, "Wi-Fi")
    move_clock(-30s)  // The store's time stands still until the clock has caught up.
    _ = worlds.secretly_either(
      owner: ann,
      outsiders: [copy wes, signed_in("admin")],
      () => give_three_verdicts(id, ann, bo, cy),
      () => give_three_verdicts(id, cy, bo, ann),
    )

    [first, second] = wes.send(Server.complaints.list(id, Query {})).rows else panic("not listed")
    expect first.given_at == second.given_at
    wes.send(archiving(id, 1))
    wes.send(restoring(id, 1))
  })
}

fn give_three_verdicts(id: Str, first: TestClient, second: TestClient, third: TestClient) -> Reply {
  praise(first, id, 1)
  complain(second, id, 1, :unclear, comment: "Which one?")
  third.post_call(Server.verdicts.give(id, 1, :failed(:unclear), "Where is it?"))
}

test "neither a writer nor an admin can tell when an account joined, or which was first"
    with scenarios {
  set_time_limit(5m)

  // An outsider would sign in with the newcomer's password, and Stet tells a browser its own id.
  two_worlds.run(play, except: ["POST /_calls/account/sign_in"], worlds => {
    (admin, wes) = (signed_in("admin"), writer("wes"))
    id = published(wes, "Wi-Fi")

    // The outsiders try each code that the scene has used, so those are the same in both worlds.
    (ann, bo) = (ready_to_join("ann"), ready_to_join("bo"))
    _ = worlds.secretly_either(
      owner: anonymous(),
      outsiders: [copy wes, copy admin],
      () => join_in_turn(ann, 30m, bo),
      () => join_in_turn(bo, 1m, ann),
    )

    _ = talk_and_withdraw(wes, signed_in("ann"), id)
    rewritten(wes, id, [])
    _ = gone_back(wes, id, 1)
    wes.send(archiving(id, 3))
    wes.send(restoring(id, 3))
  })
}

// Returns their name, and the code that they were mailed.
fn ready_to_join(name: Str) -> (Text, Text) {
  since = checkpoint()
  _ = post_join(name, none)
  (name, mailed_code(name, since))
}

fn join_in_turn(first: (Text, Text), gap: Duration, second: (Text, Text)) -> Reply {
  expect post_join(first.0, first.1).status() == 200
  wait(gap)
  post_join(second.0, second.1)
}

test "neither a writer nor an admin can tell that two conversations share a reader" with scenarios {
  set_time_limit(5m)
  two_worlds.run(play, worlds => {
    (ann, bo, wes) = (joined("ann"), joined("bo"), writer("wes"))
    (wifi, vpn) = (published(wes, "Wi-Fi"), published(wes, "VPN"))
    _ = talk_and_withdraw(wes, ann, wifi)
    _ = worlds.secretly_either(
      owner: ann,
      outsiders: [copy wes, signed_in("admin")],
      () => talk_and_withdraw(wes, ann, vpn),
      () => talk_and_withdraw(wes, bo, vpn),
    )

    wes.send(Server.conversations.mark_opened(vpn, 1, 1, 2))
    wes.send(archiving(vpn, 1))
    wes.send(restoring(vpn, 1))
    rewritten(wes, vpn, [])
    _ = gone_back(wes, vpn, 1)
  })
}

fn talk_and_withdraw(staff: TestClient, reader: TestClient, id: Str) -> Reply {
  complain(reader, id, 1, :unclear)
  ask(staff, id, 0, "Which part?")
  answer(reader, id, 1, "Found it, thanks.")
  reader.post_call(withdrawing(id, 1, :unclear))
}

test "nobody else can tell that a reader has opened a conversation" with scenarios {
  set_time_limit(5m)
  two_worlds.run(play, worlds => {
    (ann, admin) = (joined("ann"), signed_in("admin"))
    id = published(admin, "Wi-Fi")
    complain(ann, id, 1, :unclear)
    ask(admin, id, 0, "Which part?")
    _ = worlds.secretly(owner: ann, outsiders: [admin], () => {
      ann.post_call(Server.own_conversations.mark_opened(id, 1, 1))
    })

    admin.send(archiving(id, 1))
    admin.send(restoring(id, 1))
    rewritten(admin, id, [])
    _ = gone_back(admin, id, 1)
  })
}

test "no other reader or visitor can tell that there's a conversation" with scenarios {
  set_time_limit(5m)
  two_worlds.run(play, worlds => {
    (ann, bo, admin) = (joined("ann"), joined("bo"), signed_in("admin"))
    id = published(admin, "Wi-Fi")
    for reader in [copy ann, copy bo] { complain(reader, id, 1, :unclear) }
    _ = worlds.secretly(owner: ann, outsiders: [bo, anonymous()], () => {
      ask(admin, id, 0, "Which part?")
      ann.post_call(Server.own_conversations.reply(id, 1, "Step 2"))
    })
  })
}

test "no request breaks a rule or panics" (seed: request_search.Seed) with scenarios {
  set_time_limit(10m)
  request_search.run(play, seed, set_up_users)
}

// A reader has to be refused by every other route, including any that's added later.
const open_to_readers = [
  "/_calls/account/*", "/_calls/library/*", "/_calls/reset/*", "/_calls/verdicts/*",
  "/_calls/own_conversations/*", "/_calls/session", "/_calls/sign_out",
]

// This is called for each of two users, on one server. If the test can't make an export work, it
// prints a line to add here, and a release waits for that.
fn set_up_users(name: Str) -> Customer {
  (user, signed_out, admin) = (joined(name), joined("old-{name}"), signed_in("admin"))
  expect signed_out.post("/_calls/sign_out", "").status() == 204
  (author, leaver) = (writer("writer-{name}"), writer("left-{name}"))
  id = published(admin, "Wi-Fi")
  complain(user, id, 1, :unclear, comment: "{name} got lost")
  ask(admin, id, 0, "Where did {name} get lost?")
  user.send(Server.own_conversations.mark_opened(id, 1, 1))
  answer(user, id, 1, "{name} was at step 2")
  admin.send(Server.conversations.mark_opened(id, 1, 1, 2))
  admin.send(Server.conversations.reply(id, 1, 1, "Thank you, {name}"))
  rewritten(admin, id, [:unclear])
  complain(user, id, 2, :outdated)
  user.send(withdrawing(id, 2, :outdated))
  undone = published(admin, "Mail")
  rewritten(admin, undone, [])
  complain(user, undone, 2, :unclear)
  _ = gone_back(admin, undone, 1)
  admin.send(archiving(published(admin, "Fax"), 1))
  restored = published(admin, "VPN")
  admin.send(archiving(restored, 1))
  admin.send(restoring(restored, 1))
  _ = invite_writer(admin, "awaited-{name}")
  admin.send(Server.people.set_role(address_of("awaited-{name}"), :reader))
  _ = invite_writer(admin, "unwanted-{name}")
  admin.send(Server.people.withdraw(address_of("unwanted-{name}")))
  Customer {
    people: [copy user],
    staff: [copy admin, copy author],  // They may see every user's data.
    staff_only: [
      "/_calls/archive/*", "/_calls/complaints/*", "/_calls/conversations/*",
      "/_calls/going_back/*", "/_calls/people/*",
      "/_calls/ranking/*", "/_calls/report/*", "/_calls/writing/*",
    ],
    refused: [
      (signed_out, "/_calls/account/my_name"),
      (author, "/_calls/people/*"),
      (user, "/_calls/* except {open_to_readers.join(" ")}"),
    ],
    leavers: [
      (leaver, admin.new_call(Server.people.set_disabled(address_of("left-{name}"), true))),
    ],
  }
}
