// What the writers' figures mean, in terms of the saved rows alone. Only claims use this. It
// mustn't call the code that works the figures out, or one slip would change both.
import server/private_rows { Private }
import ../share/reasons { Reason }
import ./cures { Rewrite, are_oldest_first }
import ./feedback { CureOutcome, CureResult, Feedback, Score, Tally }
import ./ranking { RankedArticle }
import ./report { VersionEntry }
import ./state { Content, Grounds, Message, NumberedKey, State, Verdict, VerdictKey }

// ## An article's rows

pub spec fn is_published(db: State, id: Text) -> Bool {
  db.articles.row(id) is some(article) and not article.is_archived
}

pub spec fn verdict_in(stored: Private<Verdict>) -> Verdict? {
  stored.read(private_rows.read_as(stored.owner))
}

pub spec fn verdict_at(db: State, key: VerdictKey) -> Verdict? {
  verdict_in(try db.verdicts.row(key))
}

pub spec fn verdicts_on(db: State, id: Text) -> [Verdict] {
  db.verdicts.entries().filter(row => row.0.0 == id).filter_map(row => verdict_in(row.1))
}

// The list has each of the article's versions once, oldest first, with its ticks.
pub spec fn are_rewrites_of(db: State, id: Text, rewrites: [Rewrite]) -> Bool {
  none_is_made_up = every it in rewrites { db.versions.row((id, it.number))?.cures == it.cures }
  none_is_missed = every number: Int {
    db.versions.row((id, number)) is none or any it in rewrites { it.number == number }
  }

  none_is_made_up and none_is_missed and are_oldest_first(rewrites)
}

pub spec fn is_feedback_on(db: State, id: Text, heard: Feedback) -> Bool {
  is_permutation(heard.verdicts, verdicts_on(db, id)) and are_rewrites_of(db, id, heard.rewrites)
}

pub spec fn is_ticked(db: State, id: Text, version: Int, reason: Reason) -> Bool {
  db.versions.row((id, version)) is some(saved) and saved.cures.has(reason)
}

pub spec fn has_saved_a_version(db: State, id: Text, user_id: Text) -> Bool {
  any version: Int { db.versions.row((id, version))?.author_id == user_id }
}

// ## The ranking

// The verdict gives this reason and isn't withdrawn, and no version that was saved after it ticks
// that.
pub spec fn stands(db: State, id: Text, verdict: Verdict, reason: Reason) -> Bool {
  verdict.answer == :failed(reason) and not verdict.is_withdrawn and every version: Int {
    version <= verdict.given_during or not is_ticked(db, id, version, reason)
  }
}

// Its reader had the current version, and that or an earlier one was meant to cure the reason.
pub spec fn follows_a_cure(db: State, id: Text, verdict: Verdict, reason: Reason) -> Bool {
  verdict.version == verdict.given_during and any version: Int {
    version <= verdict.version and is_ticked(db, id, version, reason)
  }
}

pub spec fn standing(db: State, id: Text, reason: Reason) -> Int {
  verdicts_on(db, id).count(it => stands(db, id, it, reason))
}

pub spec fn raised_again(db: State, id: Text, reason: Reason) -> Int {
  verdicts_on(db, id).count(it => stands(db, id, it, reason) and follows_a_cure(db, id, it, reason))
}

// Each reason with standing complaints has one tally, and no other has any.
pub spec fn are_tallies_of(db: State, id: Text, tallies: [Tally]) -> Bool {
  each_is_true = every it in tallies {
    0 < it.standing
      and it.standing == standing(db, id, it.reason)
      and it.raised_again == raised_again(db, id, it.reason)
  }

  none_is_missed = every reason: Reason {
    standing(db, id, reason) == 0 or any it in tallies { it.reason == reason }
  }

  each_is_true and none_is_missed and tallies.all_distinct(it => it.reason)
}

pub spec fn is_score_of(db: State, id: Text, version: Int, score: Score) -> Bool {
  given = verdicts_on(db, id)
  score.verdicts == given.count(it => it.version == version)
    and score.helpful == given.count(it => it.version == version and it.answer == :helpful)
}

pub spec fn has_true_figures(db: State, row: RankedArticle) -> Bool {
  row.standing == Reason.all.sum(reason => standing(db, row.id, reason))
    and row.flags == Reason.all.count(reason => raised_again(db, row.id, reason) > 0)
    and are_tallies_of(db, row.id, row.tallies)
    and is_score_of(db, row.id, row.version, row.score)
    and has_true_health(db, row)
}

spec fn has_true_health(db: State, row: RankedArticle) -> Bool {
  match row.health {
    :not_rated => verdicts_on(db, row.id).size == 0
    :clear => verdicts_on(db, row.id).size > 0 and row.standing == 0
    :has_complaints => row.standing > 0
  }
}

// ## The report

// `cure` is the first version to tick the reason after the verdict came, and that isn't withdrawn.
pub spec fn is_next_cure(db: State, id: Text, verdict: Verdict, reason: Reason, cure: Int) -> Bool {
  opaque
  not verdict.is_withdrawn
    and verdict.given_during < cure
    and is_ticked(db, id, cure, reason)
    and every other: Int {
      if verdict.given_during < other < cure { not is_ticked(db, id, other, reason) }
    }
}

// The verdict isn't withdrawn, its reader had the current version, and `cure` was by then the
// latest to tick the reason.
pub spec fn tests_cure(db: State, id: Text, verdict: Verdict, reason: Reason, cure: Int) -> Bool {
  opaque
  not verdict.is_withdrawn
    and verdict.version == verdict.given_during
    and cure <= verdict.version
    and is_ticked(db, id, cure, reason)
    and every other: Int {
      if cure < other <= verdict.version { not is_ticked(db, id, other, reason) }
    }
}

pub spec fn is_true_result(db: State, id: Text, cure: CureResult) -> Bool {
  (given, reason, version) = (verdicts_on(db, id), cure.reason, cure.version)
  set_aside =
    given.count(it => it.answer == :failed(reason) and is_next_cure(db, id, it, reason, version))
  came_back =
    given.count(it => it.answer == :failed(reason) and tests_cure(db, id, it, reason, version))
  verdicts = given.count(it => tests_cure(db, id, it, reason, version))
  cure.set_aside == set_aside
    and cure.raised_again == came_back
    and cure.verdicts == verdicts
    and is_borne_out(cure.outcome, verdicts, came_back)
}

// What readers must have said for a cure to be given this outcome.
spec fn is_borne_out(outcome: CureOutcome, verdicts: Int, came_back: Int) -> Bool {
  match outcome {
    :raised_again => came_back > 0
    :untested => came_back == 0 and verdicts == 0
    :too_early => came_back == 0 and 0 < verdicts < 5
    :held => came_back == 0 and verdicts >= 5
  }
}

// It has the version's score, and a result for each of its ticks.
pub spec fn is_true_entry(db: State, id: Text, entry: VersionEntry) -> Bool {
  db.versions.row((id, entry.number)) is some(saved)
    and entry.cures.map(cure => cure.reason) == saved.cures
    and is_score_of(db, id, entry.number, entry.score)
    and every cure in entry.cures {
      cure.version == entry.number and is_true_result(db, id, cure)
    }
}

// ## Going back

// The article is published and has this version, whose content isn't the current one's.
pub spec fn can_go_back(db: State, id: Text, version: Int) -> Bool {
  is_published(db, id)
    and db.versions.row((id, version)) is some(chosen)
    and current_content(db, id) != chosen.content
}

spec fn current_content(db: State, id: Text) -> Content? {
  db.versions.row((id, (try db.articles.row(id)).latest))?.content
}

pub spec fn has_current_words(db: State, id: Text, version: Int) -> Bool {
  db.versions.row((id, version)) is some(chosen)
    and current_content(db, id) is some(current)
    and chosen.content.has_same_words(current)
}

// Each standing complaint with this reason is about a later version.
pub spec fn came_after(db: State, id: Text, version: Int, reason: Reason) -> Bool {
  every it in verdicts_on(db, id) { it.version > version or not stands(db, id, it, reason) }
}

// A reader has raised this reason against a version with these words, and hasn't withdrawn that.
pub spec fn was_raised_against(db: State, id: Text, words: Content, reason: Reason) -> Bool {
  opaque
  any it in verdicts_on(db, id) {
    it.answer == :failed(reason)
      and not it.is_withdrawn
      and db.versions.row((id, it.version)) is some(judged)
      and judged.content.has_same_words(words)
  }
}

// Going back to this version may tick the reason.
pub spec fn may_tick(db: State, id: Text, version: Int, reason: Reason) -> Bool {
  came_after(db, id, version, reason)
    and not has_current_words(db, id, version)
    and db.versions.row((id, version)) is some(chosen)
    and not was_raised_against(db, id, chosen.content, reason)
}

// ## Conversations

pub spec fn message_count(db: State, key: NumberedKey) -> Int {
  db.conversations.row(key)?.messages.size else 0
}

pub spec fn has_room(db: State, key: NumberedKey) -> Bool {
  is_published(db, key.0) and message_count(db, key) < 50
}

// This message is now at the end of that conversation, and no other conversation has changed.
pub spec fn was_sent(before: State, after: State, key: NumberedKey, message: Message) -> Bool {
  after.conversations.differs_only_at(before.conversations, key)
    and message_count(after, key) == message_count(before, key) + 1
    and after.conversations.row(key)?.messages.last() == message
}

// The verdict that has this key is a complaint on these grounds.
pub spec fn is_complaint(db: State, key: NumberedKey, grounds: Grounds) -> Bool {
  any it in verdicts_on(db, key.0) {
    it.version == key.1
      and it.number == key.2
      and it.answer == :failed(grounds.reason)
      and it.comment == grounds.comment
  }
}
