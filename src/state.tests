// These tests break each rule in `State.rules` on purpose. The mutations never do, so nothing else
// would notice if a rule were weakened or removed.

const writer = Role.writer.rank()

// Returns whether the rules let `user_id` make this edit, starting from a State in which Ann has
// written two articles. "wifi" has one version and "vpn" has two, both of which Bo has rated.
fn is_allowed(user_id: Str, role: Int = 0, make_edit: fn(edit State)) -> Bool {
  var before = State {}
  before.versions.insert(("wifi", 1), version_by("ann"))
  before.articles.insert("wifi", Article { latest: 1 })
  before.articles.insert("vpn", Article { latest: 2 })
  for number in 1..=2 {
    before.versions.insert(("vpn", number), version_by("ann"))
    rate(edit before, "bo", number, given_during: number, answer: :failed(:unclear))
  }

  var after = copy before, tx = saved_state.fake_tx(user_id, Moment.epoch(), role)
  make_edit(edit after)
  saved_state.run_rules(before, after, edit tx)
  tx.broken_rule is none  // It's an Error, whose text() is the rule's message, or else its name.
}

fn version_by(author_id: Str) -> Version {
  content = Content { title: "Join the Wi-Fi", topic: "Network", body: "Pick Office." }
  Version { content, author_id, saved_at: Moment.epoch() }
}

test "only an admin can set someone else's name" {
  expect is_allowed("ann", db => db.names.put("ann", "Ann"))
  expect not is_allowed("bo", each(0, writer), db => db.names.put("ann", "Ann"))
  expect is_allowed("bo", Role.admin.rank(), db => db.names.put("ann", "Ann"))
}

test "a saved version never changes" {
  expect not is_allowed("ann", writer, db => db.versions.put(("wifi", 1), version_by("bo")))
  expect not is_allowed("ann", writer, db => db.versions.remove(("wifi", 1)))
}

fn add_version(edit db: State, number: Int, author_id: Str) {
  db.versions.put(("wifi", number), version_by(author_id))
  db.articles.put("wifi", Article { latest: number })
}

test "only a writer changes an article, in their own name" {
  expect is_allowed("bo", writer, db => add_version(edit db, 2, "bo"))
  expect not is_allowed("bo", db => add_version(edit db, 2, "bo"))
  expect not is_allowed("bo", writer, db => add_version(edit db, 2, "ann"))

  archived = Article { latest: 1, is_archived: true }
  expect is_allowed("bo", writer, db => db.articles.put("wifi", archived))
  expect not is_allowed("bo", db => db.articles.put("wifi", archived))
}

test "an article stays, and gains one version at a time" {
  expect not is_allowed("ann", writer, db => db.articles.remove("wifi"))
  expect not is_allowed("ann", writer, db => add_version(edit db, 3, "ann"))
  expect not is_allowed("ann", writer, db => db.articles.put("wifi", Article { latest: 2 }))
  expect not is_allowed("ann", writer, db => db.versions.put(("wifi", 2), version_by("ann")))
}

// Saves a verdict on "vpn", without any of the mutation's checks.
fn rate(
  edit db: State,
  reader: Str,
  version: Int,
  given_during: Int = 2,
  answer: Answer = :helpful,
) {
  verdict = Verdict { answer, comment: "", version, given_during, given_at: Moment.epoch() }
  db.verdicts.put(("vpn", version, reader), Private(reader, verdict))
}

test "only its reader gives or alters a verdict, and nobody removes one" {
  expect is_allowed("bo", db => rate(edit db, "bo", 2))
  role = each(0, writer, Role.admin.rank())
  expect not is_allowed("ann", role, db => rate(edit db, each("bo", "cy"), 2))
  expect not is_allowed(each("ann", "bo"), role, db => db.verdicts.remove(("vpn", 2, "bo")))
}

test "a verdict is on a version that someone else wrote" {
  expect not is_allowed("ann", writer, db => rate(edit db, "ann", 2))
  expect not is_allowed("cy", db => rate(edit db, "cy", 0))
}

test "a verdict on a replaced version can't change" {
  expect is_allowed("cy", db => rate(edit db, "cy", 1))
  expect not is_allowed("bo", db => rate(edit db, "bo", 1))
}

test "a verdict records its version, and the current one" {
  expect not is_allowed("cy", db => rate(edit db, "cy", 1, given_during: each(1, 3)))

  misfiled = Verdict {
    answer: :helpful,
    comment: "",
    version: 2,
    given_during: 2,
    given_at: Moment.epoch(),
  }

  expect not is_allowed("cy", db => db.verdicts.put(("vpn", 1, "cy"), Private("cy", misfiled)))
}
