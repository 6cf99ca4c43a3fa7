// These tests break each rule in `State.rules` on purpose. The mutations never do, so nothing else
// would notice if a rule were weakened or removed.
import random

const writer = Role.writer.rank()

// Returns whether the rules let `user_id` make this edit, starting from a State in which Ann has
// written two articles. "wifi" has one version and "vpn" has two, both of which Bo has rated.
// `age` is how long ago that was, and `are_archived` applies to both. `coauthor` gives one of
// the versions of "vpn" to someone else.
fn is_allowed(
  user_id: Str,
  role: Int = 0,
  age: Duration = 0s,
  are_archived: Bool = false,
  coauthor: (Int, Str)? = none,
  make_edit: fn(edit State),
) -> Bool {
  passes(sample(are_archived, coauthor), user_id, role, age, make_edit)
}

// The same, with the State as `set_up` leaves it.
fn is_allowed_after(
  user_id: Str,
  role: Int = 0,
  set_up: fn(edit State),
  make_edit: fn(edit State),
) -> Bool {
  var before = sample(false, none)
  set_up(edit before)
  passes(before, user_id, role, 0s, make_edit)
}

fn sample(are_archived: Bool, coauthor: (Int, Str)?) -> State {
  var before = State {}
  before.versions.insert(("wifi", 1), version_by("ann"))
  before.articles.insert("wifi", Article { latest: 1, is_archived: are_archived })
  before.articles.insert("vpn", Article { latest: 2, is_archived: are_archived })
  for number in 1..=2 {
    author = if coauthor is some((version, name)) and version == number { name } else { "ann" }
    before.versions.insert(("vpn", number), version_by(author))
    rate(edit before, "bo", number, given_during: number, answer: :failed(:unclear))
  }

  before
}

fn passes(
  before: State,
  user_id: Str,
  role: Int,
  age: Duration,
  make_edit: fn(edit State),
) -> Bool {
  var after = copy before, tx = saved_state.fake_tx(user_id, Moment.epoch() + age, role)
  make_edit(edit after)
  saved_state.run_rules(before, after, edit tx)
  tx.broken_rule is none  // It's an Error, whose text() is the rule's message, or else its name.
}

const original = Content { title: "Join the Wi-Fi", topic: "Network", body: "Pick Office." }
const reworded = Content { ..original, body: "Pick Guest." }

fn version_by(author_id: Str) -> Version {
  Version { content: original, author_id, saved_at: Moment.epoch() }
}

test "only an admin can set someone else's name" {
  expect is_allowed("ann", db => db.names.put("ann", "Ann"))
  expect not is_allowed("bo", each(0, writer), db => db.names.put("ann", "Ann"))
  expect is_allowed("bo", Role.admin.rank(), db => db.names.put("ann", "Ann"))
}

test "a saved version never changes" {
  expect not is_allowed("ann", writer, db => db.versions.put(("wifi", 1), version_by("bo")))
  expect not is_allowed("ann", writer, db => db.versions.remove(("wifi", 1)))
}

fn add_version(
  edit db: State,
  number: Int,
  author_id: Str,
  content: Content = reworded,
  cures: List<Reason> = [],
) {
  db.versions.put(("wifi", number), Version { ..version_by(author_id), content, cures })
  db.articles.put("wifi", Article { latest: number })
}

test "only a writer changes an article, in their own name" {
  expect is_allowed("bo", writer, db => add_version(edit db, 2, "bo"))
  expect not is_allowed("bo", db => add_version(edit db, 2, "bo"))
  expect not is_allowed("bo", writer, db => add_version(edit db, 2, "ann"))

  archived = Article { latest: 1, is_archived: true }
  expect is_allowed("bo", writer, db => db.articles.put("wifi", archived))
  expect not is_allowed("bo", db => db.articles.put("wifi", archived))
}

test "an article stays, and gains one version at a time" {
  expect not is_allowed("ann", writer, db => db.articles.remove("wifi"))
  expect not is_allowed("ann", writer, db => add_version(edit db, 3, "ann"))
  expect not is_allowed("ann", writer, db => db.articles.put("wifi", Article { latest: 2 }))
  expect not is_allowed("ann", writer, db => db.articles.put("vpn", Article { latest: 1 }))
  unlisted = Version { ..version_by("ann"), content: reworded }
  expect not is_allowed("ann", writer, db => db.versions.put(("wifi", 2), unlisted))
}

fn may_rewrite(content: Content, cures: List<Reason>) -> Bool {
  is_allowed("ann", writer, db => add_version(edit db, 2, "ann", content, cures))
}

test "a rewrite changes something, and a cure changes the words" {
  moved = Content { ..original, topic: "Office" }
  expect may_rewrite(each(reworded, Content { ..original, title: "Get online" }), [:unclear])
  expect may_rewrite(moved, []) and not may_rewrite(original, [])
  expect not may_rewrite(each(original, moved), [:unclear])
}

test "a rewrite that changes only spacing can't have ticks" {
  respaced = each(
    Content { ..original, title: "Join  the Wi-Fi" },
    Content { ..original, topic: "Office", body: "Pick\tOffice." },
  )

  expect may_rewrite(respaced, []) and not may_rewrite(respaced, [:unclear])
}

// With so few words, two texts often differ only in where a word or a line ends.
type Word = a | b | ab
type Line = List<Word> where 1 <= it.size <= 3
type Lines = List<Line> where 1 <= it.size <= 3

test "texts have the same words just if their lines do, however each is spaced" (
  lines: Lines,
  others: Lines,
  seed: u32,
) {
  var dice = random.new(seed)
  first = Content { ..original, title: spaced(lines, edit dice), body: spaced(lines, edit dice) }
  for next in [copy lines, others] {
    text = spaced(next, edit dice)
    expect first.has_same_words(Content { ..first, title: text }) == (next == lines)
    expect first.has_same_words(Content { ..first, body: text }) == (next == lines)
  }
}

fn spaced(lines: Lines, edit dice: random.Rng) -> Text {
  // The page leaves out a line that has only a zero-width space, like any other blank one.
  line_ends: [Str] = ["\n", "\r\n", "\n\n", "\n \u{a0}\n", "\n\u{200b}\n"]
  var text = ""
  for line in lines {
    for i, word in line { text += gap(at_least: min(i, 1), edit dice) + word.name }
    text += gap(at_least: 0, edit dice) + line_ends[dice.below(line_ends.size)]
  }

  text
}

fn gap(at_least: Int, edit dice: random.Rng) -> Text {
  spaces: [Str] = [" ", "\t", "\u{a0}", "\u{2007}", "\u{202f}", "\u{3000}"]
  var text = ""
  for _ in 0..at_least + dice.below(3) { text += spaces[dice.below(spaces.size)] }
  text
}

test "any change but spacing is enough for a cure" {
  body = each("Pick office.", "Pick Office", "PickOffice.", "Pick Office .", "Pick\nOffice.")
  expect may_rewrite(Content { ..original, body }, [:unclear])
}

test "a first version cures nothing" {
  cures = Reason.all[..each(0, 1)]
  is_published = is_allowed("ann", writer, db => {
    db.versions.put(("fax", 1), Version { ..version_by("ann"), cures })
    db.articles.put("fax", Article { latest: 1 })
  })

  expect is_published == cures.is_empty()
}

test "an archived article isn't rated or rewritten" {
  expect not is_allowed("cy", are_archived: true, db => rate(edit db, "cy", each(1, 2)))
  expect not is_allowed("bo", are_archived: true, db => rate(edit db, "bo", 2))
  expect not is_allowed("ann", writer, are_archived: true, db => add_version(edit db, 2, "ann"))
}

test "an article isn't rated in the change that archives or restores it" {
  (was_archived, is_rated) = (each(false, true), each(false, true))
  is_saved = is_allowed("cy", writer, are_archived: was_archived, db => {
    db.articles.put("vpn", Article { latest: 2, is_archived: not was_archived })
    if is_rated { rate(edit db, "cy", 2) }
  })

  expect is_saved != is_rated
}

// Saves a verdict on "vpn", without any of the mutation's checks.
fn rate(
  edit db: State,
  reader: Str,
  version: Int,
  given_during: Int = 2,
  answer: Answer = :helpful,
) {
  verdict = Verdict { answer, comment: "", version, given_during, given_at: Moment.epoch() }
  db.verdicts.put(("vpn", version, reader), Private(reader, verdict))
}

test "only its reader gives or alters a verdict, and nobody removes one" {
  expect is_allowed("bo", db => rate(edit db, "bo", 2))
  role = each(0, writer, Role.admin.rank())
  expect not is_allowed("ann", role, db => rate(edit db, each("bo", "cy"), 2))
  expect not is_allowed(each("ann", "bo"), role, db => db.verdicts.remove(("vpn", 2, "bo")))
}

test "a verdict is on a version of an article that only others wrote" {
  expect not is_allowed("ann", writer, db => rate(edit db, "ann", 2))
  expect not is_allowed("cy", db => rate(edit db, "cy", 0))
}

test "whoever saved either version can't give or alter a verdict, whatever their role" {
  (saved, role) = (each(1, 2), each(0, writer, Role.admin.rank()))
  (user, rated) = each(("cy", 1), ("cy", 2), ("bo", 2))
  expect is_allowed(user, role, coauthor: (saved, "di"), db => rate(edit db, user, rated))
  expect not is_allowed(user, role, coauthor: (saved, user), db => rate(edit db, user, rated))
}

test "a verdict on a replaced version can only be withdrawn" {
  expect is_allowed("cy", db => rate(edit db, "cy", 1))
  expect not is_allowed("bo", db => rate(edit db, "bo", 1))
  expect is_allowed("bo", age: 9_000h, db => withdraw(edit db, 1))
}

// Edits Bo's verdict on a version of "vpn".
fn alter(edit db: State, version: Int, make_edit: fn(edit Verdict)) {
  var verdict = copy verdict_in(db.verdicts.get(("vpn", version, "bo"))) else panic("Bo rated both")
  make_edit(edit verdict)
  db.verdicts.put(("vpn", version, "bo"), Private("bo", verdict))
}

fn withdraw(edit db: State, version: Int) { alter(edit db, version, it => it.is_withdrawn = true) }

test "only its reader withdraws a complaint, and not as its writer or from the archive" {
  version = each(1, 2)
  expect is_allowed("bo", db => withdraw(edit db, version))
  expect not is_allowed("cy", each(0, writer, Role.admin.rank()), db => withdraw(edit db, version))
  expect not is_allowed("bo", coauthor: (2, "bo"), db => withdraw(edit db, version))
  expect not is_allowed("bo", are_archived: true, db => withdraw(edit db, version))
}

test "only a standing complaint is withdrawn, and as it was" {
  cure = Version { ..version_by("ann"), cures: [:unclear] }
  expect not is_allowed_after(
    "bo",
    db => db.versions.put(("vpn", 2), cure),
    db => withdraw(edit db, 1),
  )
  expect is_allowed_after("bo", db => db.versions.put(("vpn", 2), cure), db => withdraw(edit db, 2))
  expect not is_allowed_after("bo", db => rate(edit db, "bo", 2), db => withdraw(edit db, 2))
  expect not is_allowed("bo", db => {
    withdraw(edit db, 2)
    alter(edit db, 2, it => it.comment = "Never mind.")
  })
}

test "a withdrawal is final once its version is replaced" {
  version = each(1, 2)
  is_undone = is_allowed_after(
    "bo",
    db => withdraw(edit db, version),
    db => { alter(edit db, version, it => it.is_withdrawn = false) },
  )

  expect is_undone == (version == 2)
}

test "a verdict records its version, and the current one" {
  expect not is_allowed("cy", db => rate(edit db, "cy", 1, given_during: each(1, 3)))

  misfiled = Verdict {
    answer: :helpful,
    comment: "",
    version: 2,
    given_during: 2,
    given_at: Moment.epoch(),
  }

  expect not is_allowed("cy", db => db.verdicts.put(("vpn", 1, "cy"), Private("cy", misfiled)))
}

test "a replaced version takes verdicts for a day at most" {
  expect is_allowed("cy", age: 24h, db => rate(edit db, "cy", 1))
  expect not is_allowed("cy", age: 24h + 1ms, db => rate(edit db, "cy", 1))
  expect is_allowed("cy", age: 9_000h, db => rate(edit db, "cy", 2))
}

test "a verdict keeps its number" {
  number = each(0, 1, 2)
  is_saved = is_allowed_after(
    "bo",
    db => alter(edit db, 2, it => it.number = 1),
    db => { alter(edit db, 2, it => it.number = number) },
  )

  expect is_saved == (number == 1)
}

test "a verdict from before there were numbers can be given one, and nothing else" {
  is_altered = each(false, true)
  is_saved = is_allowed("", age: 9_000h, are_archived: each(false, true), db => {
    alter(edit db, each(1, 2), it => (it.number, it.is_withdrawn) = (1, is_altered))
  })

  expect is_saved != is_altered
}

// ## Conversations

const topic: NumberedKey = ("vpn", 2, 1)

// Adds to the conversation about Bo's verdict on version 2 of "vpn".
fn say(edit db: State, sender: Sender, sent_at: Moment = Moment.epoch()) {
  grounds = Grounds { reason: :unclear, comment: "" }
  earlier = db.conversations.get(topic)?.messages else []
  messages = earlier + [Message { sender, text: "Hello", sent_at }]
  db.conversations.put(topic, Conversation { grounds, messages })
}

// Bo's verdict is number 1 and Cy's is number 2.
fn number_verdicts(edit db: State) {
  alter(edit db, 2, it => it.number = 1)
  other = verdict_in(db.verdicts.get(("vpn", 2, "bo"))) else panic("Bo rated it")
  db.verdicts.put(("vpn", 2, "cy"), Private("cy", Verdict { ..other, number: 2 }))
}

fn begin(edit db: State) {
  number_verdicts(edit db)
  say(edit db, :writer("ann"))
}

test "a conversation only ever gains a message, at its end" {
  slip = each(0..=4)
  is_saved = is_allowed_after(
    "ann",
    role: writer,
    db => begin(edit db),
    db => {
      say(edit db, :writer("ann"))
      if slip == 1 { db.conversations.remove(topic) }
      if slip == 2 {
        _ = db.conversations.update(topic, it => it.messages[0].text = "Goodbye")
      }

      if slip == 3 {
        _ = db.conversations.update(topic, it => it.grounds.reason = :outdated)
      }

      if slip == 4 { say(edit db, :writer("ann")) }
    },
  )

  expect is_saved == (slip == 0)
}

test "a message is a writer's in their own name, or its reader's answer" {
  (user, role, sender) =
    (each("bo", "cy", "di"), each(0, writer), each(Sender.reader, :writer("bo")))
  is_saved = is_allowed_after(user, role: role, db => begin(edit db), db => say(edit db, sender))
  expect is_saved == (user == "bo" and (sender is :reader or role == writer))
  expect not is_allowed_after(
    "bo",
    role: role,
    db => number_verdicts(edit db),
    db => say(edit db, :reader),
  )
  expect not is_allowed("ann", writer, db => say(edit db, :writer("ann"), Moment.epoch() + 1s))
}

test "only a published article takes messages" {
  are_archived = each(false, true)
  expect is_allowed("ann", writer, are_archived: are_archived, db => say(edit db, :writer("ann")))
    != are_archived
}

test "no message changes a verdict or an article" {
  (has_message, is_rewrite) = (each(false, true), each(false, true))
  is_saved = is_allowed("bo", writer, db => {
    if has_message { say(edit db, :writer("bo")) }
    if is_rewrite { add_version(edit db, 2, "bo") } else { withdraw(edit db, 2) }
  })

  expect is_saved != has_message
}

test "nobody opens a conversation for the other side" {
  (user, role) = (each("bo", "cy", "ann"), each(0, writer))
  is_saved = is_allowed_after(
    user,
    role: role,
    db => begin(edit db),
    db => db.opened_by_readers.put(topic, 1),
  )
  expect is_saved == (user == "bo")
  expect is_allowed(user, role, db => db.opened_by_writers.put(topic, 1)) == (role == writer)
}

// ## The limits on text

test "each limit counts characters, and is exact" {
  extra = each(0, 1)
  fits = extra == 0
  expect (Title.of("é".repeat(100 + extra)) is not none) == fits
  expect (Topic.of("é".repeat(40 + extra)) is not none) == fits
  expect (Body.of("é".repeat(10_000 + extra)) is not none) == fits
  expect (Comment.of("é".repeat(500 + extra)) is not none) == fits
  expect (MessageText.of("é".repeat(500 + extra)) is not none) == fits
  expect (ChangeNote.of("é".repeat(200 + extra)) is not none) == fits
  expect (UserName.of("é".repeat(100 + extra)) is not none) == fits
}
