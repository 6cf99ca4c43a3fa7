// Compares the whole server with a model. The server works each figure out from the whole history.
// The model keeps a pile of slips instead, as a person would, and throws some away at each rewrite.
// It mustn't share code with the server, or one mistake would change both.
import calls
import random
import extra/data_table { Query }
import server/scenarios { TestClient }
import ../share/reasons { Reason }
import ./complaints
import ./conversations
import ./feedback { CureOutcome }
import ./helpers {
  archiving, complain, gone_back, heard_by, joined, praise, published, restoring, revising,
  rewritten, signed_in, withdrawing, writer,
}
import ./library
import ./main { play }
import ./own_conversations
import ./ranking { RankedArticle }
import ./report
import ./state { Answer, Grounds }
import ./verdicts
import ./writing

// ## The model

const colleague = 2

type ReaderIndex = Int where 0 <= it <= 2
type Lag = Int where 0 <= it <= 2
type Move = writer_sends | reader_sends | writer_opens | reader_opens

// A reader's screen may be some versions `behind`. With no reason, they found it helpful. The last
// reader is also a writer, who saves a version at `rewrite_by_colleague`.
type Step =
  | rate(reader: ReaderIndex, behind: Lag, reason: Reason?)
  | withdraw(reader: ReaderIndex, behind: Lag)
  | talk(reader: ReaderIndex, behind: Lag, move: Move)
  | rewrite(ticks: List<Reason>)
  | respace(ticks: List<Reason>)
  | rewrite_by_colleague
  | go_back(behind: Lag)
  | archive_and_restore

type Steps = List<Step> where it.size <= 40

data Slip { reader: Int, version: Int, reason: Reason, is_failed_cure: Bool }

// Each tick gets a card. The newest card for a reason collects the answers that aren't late, by
// reader and version.
data Card {
  version: Int,
  reason: Reason,
  set_aside: Int,
  answers: Map<(Int, Int), Reason?> = Map(),
}

// A conversation. A note on it, or its place in the writers' tray, goes when that side opens it.
data Folder { lines: List<Text> = [], has_note_for_reader: Bool = false }

// How many sentences and spaces a version has gained since the first.
data Wording { sentences: Int = 0, spaces: Int = 0 }

data Model {
  latest: Int = 1,
  wordings: List<Wording> = [Wording {}],  // for each version
  pile: List<Slip> = [],
  ever_ticked: List<Reason> = [],
  withdrawn: List<Slip> = [],
  rated: Map<(Int, Int), Reason?> = Map(),
  cards: List<Card> = [],
  has_colleague_written: Bool = false,
  folders: Map<(Int, Int), Folder> = Map(),
  tray: List<(Int, Int)> = [],
}

fn Model.rewrite(edit self, ticks: [Reason], sentences: Int = 1, spaces: Int = 0) {
  was = @wordings[@latest - 1]
  @wordings.push(Wording { sentences: was.sentences + sentences, spaces: was.spaces + spaces })
  @latest += 1
  for reason in Reason.all.filter(it => ticks.has(it)) {
    set_aside = @pile.count(slip => slip.reason == reason)
    @cards.push(Card { version: @latest, reason, set_aside })
  }

  @pile.retain(slip => not ticks.has(slip.reason))
  @ever_ticked.extend(ticks)
}

// Returns the reasons that are ticked, with their counts, or none if it's refused.
fn Model.go_back(edit self, version: Int) -> List<(Reason, Int)>? {
  (chosen, current) = (@wordings[version - 1], @wordings[@latest - 1])
  if chosen == current { return none }
  sentences = chosen.sentences - current.sentences
  named = Reason.all.filter_map(reason => {
    slips = @pile.filter(slip => slip.reason == reason)
    came_since = slips.size > 0 and slips.all(slip => slip.version > version)
    may_tick = came_since and sentences != 0 and not @has_had(chosen, reason)
    if may_tick { some((reason, Int(slips.size))) } else { none }
  })

  @rewrite(named.map(it => it.0), sentences: sentences, spaces: chosen.spaces - current.spaces)
  named
}

// Whether these words, however they were spaced, have had this complaint. A withdrawn one doesn't
// count.
fn Model.has_had(self, words: Wording, reason: Reason) -> Bool {
  @rated.any((key, answer) => {
    answer == reason
      and @wordings[key.1 - 1].sentences == words.sentences
      and not @withdrawn.any(slip => (slip.reader, slip.version) == key)
  })
}

// Returns whether the verdict is accepted.
fn Model.rate(edit self, reader: Int, version: Int, complaint: Reason?) -> Bool {
  if reader == colleague and @has_colleague_written { return false }
  is_current = version == @latest
  if not is_current and @rated.has((reader, version)) { return false }
  @rated[(reader, version)] = complaint
  @withdrawn.retain(slip => slip.reader != reader or slip.version != version)
  @pile.retain(slip => slip.reader != reader or slip.version != version)
  if complaint is some(reason) {
    is_failed_cure = is_current and @ever_ticked.has(reason)
    @pile.push(Slip { reader, version, reason, is_failed_cure })
  }

  for reason in Reason.all {
    newest = @cards.find_last_where(card => card.reason == reason) else continue
    if is_current { @cards[newest].answers[(reader, version)] = complaint }
  }

  true
}

// Returns whether the withdrawal is accepted.
fn Model.withdraw(edit self, reader: Int, version: Int) -> Bool {
  if reader == colleague and @has_colleague_written { return false }
  at = @pile.find_where(slip => slip.reader == reader and slip.version == version) else return false
  @withdrawn.push(@pile.remove(at))
  for edit card in @cards { _ = card.answers.swap_remove((reader, version)) }
  true
}

// Returns whether the move is accepted. `key` has the reader and the version.
fn Model.talk(edit self, key: (Int, Int), move: Move) -> Bool {
  is_complaint = @rated.get(key) is some(some(_))
  if not @folders.has(key) and not (move is :writer_sends and is_complaint) { return false }
  edit folder = @folders.get_or_insert(key, Folder {})
  if move is :writer_sends | :reader_sends and folder.lines.size == 50 { return false }
  match move {
    :writer_sends => {
      folder.lines.push("Admin: {key.0}")
      folder.has_note_for_reader = true
    }
    :reader_sends => {
      folder.lines.push("The reader: {key.0}")
      if not @tray.has(key) { @tray.push(key) }
    }
    :writer_opens => @tray.retain(other => other != key)
    :reader_opens => folder.has_note_for_reader = false
  }

  true
}

// A version's verdicts are numbered as they first come. Gives 0 if there's no such verdict.
fn Model.number(self, key: (Int, Int)) -> Int {
  (@rated.keys().filter(other => other.1 == key.1).find(key) else -1) + 1
}

// ## Comparing the server with it

fn make_move(
  staff: TestClient,
  reader: TestClient,
  id: Str,
  model: Model,
  key: (Int, Int),
  move: Move,
) {
  (text, version, number) = ("{key.0}", key.1, model.number(key))
  shown = model.folders.get(key)?.lines.size else 0
  match move {
    :writer_sends => {
      grounds = (model.rated.get(key) else none).map(reason => Grounds { reason, comment: "" })
      subject = conversations.Subject { id, version, number, grounds }
      staff.send(Server.conversations.start(calls.Seen.of(subject), text))
    }
    :reader_sends => reader.send(Server.own_conversations.reply(id, version, text))
    :writer_opens => staff.send(Server.conversations.mark_opened(id, version, number, shown))
    :reader_opens => reader.send(Server.own_conversations.mark_opened(id, version, shown))
  }
}

fn expect_same_news(staff: TestClient, readers: [TestClient], id: Str, model: Model) {
  expect staff.send(Server.conversations.list(id))
      .map(it => (it.version, it.number, it.messages))
      .sorted()
    == model.folders
      .map((key, folder) => (key.1, model.number(key), Int(folder.lines.size)))
      .sorted()
  expect staff.send(Server.conversations.waiting()).map(it => (it.version, it.number))
    == model.tray.map(key => (key.1, model.number(key)))
  for index, reader in readers {
    expect reader.send(Server.own_conversations.unopened())
      == model.folders.count((key, folder) => key.0 == index and folder.has_note_for_reader)
  }
}

fn is_accepted(reader: TestClient, id: Str, version: Int, complaint: Reason?) -> Bool {
  match complaint {
    some(reason) => not (complain(reader, id, version, reason) fails _)
    none => not (praise(reader, id, version) fails _)
  }
}

fn expect_same(row: RankedArticle, model: Model) {
  expect row.standing == model.pile.size
  expect (row.health is :not_rated) == model.rated.is_empty()
  expect (row.health is :has_complaints) == (model.pile.size > 0)
  expect row.score.verdicts == model.rated.count((key, _) => key.1 == model.latest)
  expect row.score.helpful
    == model.rated.count((key, answer) => key.1 == model.latest and answer is none)
  for reason in Reason.all {
    tally = row.tallies.first_where(it => it.reason == reason)
    slips = model.pile.filter(slip => slip.reason == reason)
    expect (tally?.standing else 0) == slips.size
    expect (tally?.raised_again else 0) == slips.count(slip => slip.is_failed_cure)
  }
}

fn expect_same_cures(author: TestClient, id: Str, model: Model) {
  shown = author.send(Server.report.overview(id)).versions.reversed().flat_map(it => it.cures)
  expect shown.map(it => (it.version, it.reason, it.set_aside, it.verdicts))
    == model.cards.map(card => (card.version, card.reason, card.set_aside, card.answers.size))
  for i, card in model.cards {
    raised_again = card.answers.count((_, answer) => answer == card.reason)
    var outcome = CureOutcome.untested
    if card.answers.size >= 1 { outcome = :too_early }
    if card.answers.size >= 5 { outcome = :held }
    if raised_again > 0 { outcome = :raised_again }
    expect (shown[i].raised_again, shown[i].outcome) == (raised_again, outcome)
  }
}

// The editor, the list of complaints and a reader's own list don't go through the ranking's code.
fn expect_same_brief(author: TestClient, id: Str, model: Model) {
  shown = author.send(Server.writing.brief(id)).grievances
  expect shown.map(it => it.reason) == Reason.all
  for grievance in shown {
    slips = model.pile.filter(slip => slip.reason == grievance.reason)
    expect grievance.standing == slips.size
    expect grievance.is_flagged == slips.any(slip => slip.is_failed_cure)
  }
}

fn expect_same_list(author: TestClient, id: Str, model: Model) {
  query = Query { sort: "given_at", page_size: 100 }.with_filter("status", "standing", true)
  listed = author.send(Server.complaints.list(id, query)).rows
  expect listed.map(it => (it.version, it.reason, it.failed_cure is not none))
    == model.pile.map(slip => (slip.version, slip.reason, slip.is_failed_cure))
  expect listed.map(it => it.has_conversation)
    == model.pile.map(slip => model.folders.has((slip.reader, slip.version)))
  withdrawn = Query {}.with_filter("status", "withdrawn", true)
  expect author.send(Server.complaints.list(id, withdrawn)).total == model.withdrawn.size
}

fn expect_same_own_lists(readers: [TestClient], model: Model) {
  for index, reader in readers {
    own = reader.send(Server.verdicts.mine()).reversed()
    standing =
      own.filter(it => it.answer != :helpful and it.set_aside_by is none and not it.is_withdrawn)

    // Those with a writer's note come first in their list, and so last here.
    slips = model.pile.filter(slip => slip.reader == index).sorted_by(slip => {
      model.folders.get((index, slip.version))?.has_note_for_reader == true
    })

    expect standing.map(it => (it.version, it.answer))
      == slips.map(slip => (slip.version, Answer.failed(slip.reason)))
    is_writer = index == colleague and model.has_colleague_written
    expect own.filter(it => it.can_withdraw) == standing.filter(_ => not is_writer)
    expect own.filter(it => it.is_withdrawn).map(it => it.version).sorted()
      == model.withdrawn.filter(slip => slip.reader == index).map(slip => slip.version).sorted()
  }
}

// ## The histories that are tried

test "the server agrees with the model after every step" (steps: Steps) with scenarios {
  set_time_limit(5m)
  compare_with_model(steps)
}

// Generated lists are mostly too short for a reason to be cured, fail and be cured again.
test "the server agrees with the model through a long history" with scenarios {
  set_time_limit(5m)
  var dice = random.new(each(1, 2, 3, 4)), steps = List<Step>()
  for number in 1..=120 {
    steps.push(random_step(edit dice))
    if number % 4 == 0 { steps.push(:withdraw(dice.below(3), dice.below(3))) }
    if number % 3 == 0 {
      (reader, behind) = (dice.below(3), dice.below(2))
      for _ in 0..3 { steps.push(:talk(reader, behind, Move.all[dice.below(4)])) }
    }

    if number == 80 { steps.push(:rewrite_by_colleague) }
    if number % 25 == 0 { steps.push(:respace(Reason.all[..dice.below(2)])) }
    if number % 13 == 0 { steps.push(:go_back(1 + number % 2)) }
    if number % 30 == 0 { steps.push(:archive_and_restore) }
  }

  compare_with_model(steps)
}

// The same words come round again and again here, and get the same few complaints.
test "the server agrees with the model when writers keep going back" with scenarios {
  set_time_limit(5m)
  var dice = random.new(each(1, 2, 3, 4)), steps = List<Step>()
  for _ in 0..8 {
    for change in [Step.respace([]), :rewrite(Reason.all[..dice.below(4)])] {
      steps.push(change)
      for reader in 0..3 {
        steps.push(:rate(reader, dice.below(2), Reason.all[dice.below(3)]))
      }

      steps.push(:withdraw(dice.below(3), dice.below(2)))
    }

    steps.push(:go_back(1 + dice.below(2)))
  }

  compare_with_model(steps)
}

fn random_step(edit dice: random.Rng) -> Step {
  if dice.below(5) == 0 { return :rewrite(Reason.all.filter(_ => dice.below(3) == 0)) }
  behind = if dice.below(3) == 0 { 1 + dice.below(2) } else { 0 }
  :rate(dice.below(3), behind, Reason.all.get(dice.below(Reason.all.size + 1)))
}

fn compare_with_model(steps: [Step]) {
  play(() => {
    (admin, readers) = (signed_in("admin"), [joined("ann"), joined("bo"), writer("cy")])
    id = published(admin, "Wi-Fi")
    var model = Model {}
    for step in steps {
      match step {
        :rewrite(ticks) => {
          rewritten(admin, id, ticks)
          model.rewrite(ticks)
        }
        :respace(ticks) => {
          respacing = revising(admin, id, ticks, it => it.body = it.body.replace("Pick", "Pick "))
          is_refused = admin.send(respacing) fails _
          expect is_refused == (ticks.size > 0)
          if ticks.is_empty() { model.rewrite([], sentences: 0, spaces: 1) }
        }
        :go_back(behind) => {
          version = max(1, model.latest - behind)
          if model.go_back(version) is some(named) {
            expect gone_back(admin, id, version).sorted_by(it => Int(it.0)) == named
            expect admin.send(Server.library.article(id)).content
              == admin.send(Server.report.change(id, version)).after
          } else {
            expect gone_back(admin, id, version) fails e and e.message.contains("is identical")
          }
        }
        :rewrite_by_colleague => {
          rewritten(readers[colleague], id, [])
          model.rewrite([])
          model.has_colleague_written = true
        }
        :rate(reader, behind, reason) => {
          version = max(1, model.latest - behind)
          expected = model.rate(reader, version, reason)
          expect is_accepted(readers[reader], id, version, reason) == expected
        }
        :withdraw(reader, behind) => {
          version = max(1, model.latest - behind)
          reason = (model.rated.get((reader, version)) else none) else Reason.unclear
          is_refused = readers[reader].send(withdrawing(id, version, reason)) fails _
          expect is_refused != model.withdraw(reader, version)
        }
        :talk(reader, behind, move) => {
          key = (Int(reader), max(1, model.latest - behind))
          is_refused = make_move(admin, readers[reader], id, model, key, move) fails _
          expect is_refused != model.talk(key, move)
          expect heard_by(readers[reader], id, key.1) == (model.folders.get(key)?.lines else [])
        }
        :archive_and_restore => {
          admin.send(archiving(id, model.latest))
          expect admin.send(Server.ranking.articles()).is_empty()
          expect gone_back(admin, id, 1) fails e and e.kind is :not_found
          expect readers.all(reader => not is_accepted(reader, id, model.latest, none))
          expect admin.send(Server.conversations.waiting()).is_empty()
          expect readers.all(reader => reader.send(Server.own_conversations.unopened()) == 0)
          for slip in model.pile {
            expect readers[slip.reader].send(withdrawing(id, slip.version, slip.reason)) fails e
              and e.kind is :not_found
          }

          admin.send(restoring(id, model.latest))
        }
      }

      expect_same(admin.send(Server.ranking.articles())[0], model)
      expect_same_cures(admin, id, model)
      expect_same_brief(admin, id, model)
      expect_same_list(admin, id, model)
      expect_same_own_lists(readers, model)
      expect_same_news(admin, readers, id, model)
    }
  })
}
