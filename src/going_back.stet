// Undoing rewrites, by saving an earlier version's content as the next version.
import calls
import server/backend { Staff, Tx }
import ../share/reasons { Reason }
import ./access
import ./cures
import ./feedback { Feedback, Tally }
import ./meaning
import ./meaning_proofs
import ./roles { Role }
import ./state { Content, State }
import ./writing { Revision }

// What a writer is asked to confirm. `version` is the chosen one, and `latest` is the one that it
// would replace. `ticks` has each reason that it would tick, commonest first.
pub data Plan { version: Int, latest: Int, ticks: List<Tally>, has_same_words: Bool }

export query plan(staff: Staff, db: State, id: Text, version: Int) -> Plan {
  claim succeeds == (staff.role >= Role.writer.rank() and meaning.can_go_back(db, id, version))
  claim if succeeds {
    result.version == version and db.articles.row(id)?.latest == result.latest
  }

  // It names just the reasons whose standing complaints all came with the undone versions, and that
  // the chosen words have never had. It names none if only spacing or the topic would change.
  claim if succeeds {
    every reason: Reason {
      (any it in result.ticks { it.reason == reason })
        == (meaning.standing(db, id, reason) > 0 and meaning.may_tick(db, id, version, reason))
    }
  }

  // Each is named once, with its true count.
  claim if succeeds { result.ticks.all_distinct(it => it.reason) }
  claim if succeeds {
    every it in result.ticks { it.standing == meaning.standing(db, id, it.reason) }
  }

  latest = access.published_article(db, id).latest
  choice = choose(db, staff, id, version, latest)

  // The claims count saved rows, and this ties the tallies to those.
  if choice.evidence is some(it) {
    proof meaning_proofs.tallies_agree(db, id, it.heard)
  }

  Plan { version, latest, ticks: choice.proposed_ticks(), has_same_words: choice.evidence is none }
}

// `latest` and `ticks` are those of the plan that the writer confirmed. The ticks aren't worked out
// again, since complaints may have come or gone while they read it.
export mutation confirm(
  staff: Staff,
  edit db: State,
  edit tx: Tx,
  id: Text,
  version: Int,
  latest: Int,
  ticks: List<Reason>,
) {
  claim succeeds
    == (staff.role >= Role.writer.rank()
      and meaning.can_go_back(old db, id, version)
      and (old db).articles.row(id)?.latest == latest
      and every reason in ticks { meaning.may_tick(old db, id, version, reason) })

  // The new version is the current one, with the chosen content and just the ticks that were sent.
  claim if succeeds {
    db.articles.row(id) is some(after)
      and after.latest - 1 == latest
      and not after.is_archived
      and db.versions.row((id, after.latest)) is some(saved)
      and (old db).versions.row((id, version))?.content == saved.content
      and saved.author_id == tx.user_id
      and saved.note == "Back to version {version}"
      and every reason: Reason { saved.cures.has(reason) == ticks.has(reason) }
  }

  // Nothing else is touched.
  claim identical(db, State { ..old db, articles: db.articles, versions: db.versions })
  claim db.articles.differs_only_at(old db.articles, id)
  claim if succeeds and db.articles.row(id) is some(after) {
    (old db).versions.row((id, after.latest)) is none
      and db.versions.differs_only_at(old db.versions, (id, after.latest))
  }

  // No reader loses a complaint about the text that has come back, or about an older one. And no
  // complaint stands that didn't before.
  claim if succeeds {
    every it in meaning.verdicts_on(old db, id) {
      every reason: Reason {
        if meaning.stands(old db, id, it, reason) {
          it.version > version or meaning.stands(db, id, it, reason)
        } else {
          not meaning.stands(db, id, it, reason)
        }
      }
    }
  }

  // What's published never claims to cure a complaint that its own words have had.
  claim if succeeds and db.articles.row(id) is some(after) {
    db.versions.row((id, after.latest)) is some(saved) and every reason in saved.cures {
      not meaning.was_raised_against(old db, id, saved.content, reason)
    }
  }

  article = access.published_article(db, id)
  if article.latest != latest {
    fail calls.invalid(
      "Someone has saved version {article.latest} meanwhile. Look at it before you go back."
    )
  }

  choice = choose(db, staff, id, version, latest)
  if choice.first_objection(ticks) is some(it) { fail calls.invalid(refusal(it, version)) }

  restored = Revision { content: choice.content, cures: ticks, note: "Back to version {version}" }
  writing.save_next_version(edit db, tx, id, article, restored)
}

// ## Which reasons it may tick

// Why a reason can't be ticked. If several apply to a writer's ticks, they're told the first.
type Objection = only_spacing | older_complaint | raised_against_its_words

fn refusal(objection: Objection, version: Int) -> Text {
  match objection {
    :only_spacing => "Version {version} differs only in spacing or topic, so it cures nothing."
    :older_complaint => "That would now set aside a complaint about version {version} or an earlier one. Please start again."
    :raised_against_its_words =>
      "Version {version}'s title and text have had one of those complaints too. Please start again."
  }
}

// The version that a writer has chosen. `evidence` is none if going back to it would change only
// spacing or the topic, since no verdict could then allow a tick.
data Choice { content: Content, evidence: Evidence? }

// `version` is the chosen one, and `alike` has each version with the same words, including itself.
data Evidence { heard: Feedback, version: Int, alike: List<Int> }

// The rule for a tick. `plan` leaves out a reason that has an objection, and `confirm` refuses it.
fn Choice.objection_to(self, reason: Reason) -> Objection? {
  evidence = @evidence else return :only_spacing
  if evidence.has_older_complaint(reason) { return :older_complaint }
  if evidence.was_raised_against_its_words(reason) { return :raised_against_its_words }
  none
}

// True if a complaint with this reason stands against the chosen version or an earlier one.
fn Evidence.has_older_complaint(self, reason: Reason) -> Bool {
  @heard.verdicts.any(it => {
    it.version <= @version
      and it.answer == :failed(reason)
      and cures.is_standing(it.as_complaint(reason), @heard.rewrites)
  })
}

// A complaint counts even if it's late or set aside, but not if it's withdrawn.
fn Evidence.was_raised_against_its_words(self, reason: Reason) -> Bool {
  @heard.verdicts.any(it => {
    it.answer == :failed(reason) and not it.is_withdrawn and @alike.has(it.version)
  })
}

// The reasons that have standing complaints and no objection, commonest first.
fn Choice.proposed_ticks(self) -> List<Tally> {
  claim result.all_distinct(it => it.reason)
  claim every it in result { it == @evidence?.heard.tally(it.reason) }
  claim every reason: Reason {
    (any it in result { it.reason == reason })
      == (@evidence is some(evidence)
        and evidence.heard.tally(reason).standing > 0
        and @objection_to(reason) is none)
  }

  evidence = @evidence else return []
  evidence.heard.tallies().filter(it => @objection_to(it.reason) is none)
}

fn Choice.first_objection(self, ticks: [Reason]) -> Objection? {
  claim (result is none) == every reason in ticks { @objection_to(reason) is none }

  // Each reason is weighed once, however often a caller has repeated it.
  ticked = Reason.all.filter(reason => ticks.has(reason))
  ticked.filter_map(reason => @objection_to(reason)).min_by(it => Int(it))
}

fn choose(db: State, staff: Staff, id: Text, version: Int, latest: Int) -> Choice {
  proved require meaning.is_published(db, id) and db.articles.row(id)?.latest == latest
  claim succeeds == (staff.role >= Role.writer.rank() and meaning.can_go_back(db, id, version))
  claim if succeeds { db.versions.row((id, version))?.content == result.content }
  claim if succeeds and result.evidence is some(it) { meaning.is_feedback_on(db, id, it.heard) }

  // It objects to just the reasons that meaning.stet says can't be ticked.
  claim if succeeds {
    every reason: Reason {
      (result.objection_to(reason) is none) == meaning.may_tick(db, id, version, reason)
    }
  }

  access.check_writer(staff)
  current = db.version(id, latest).content
  content =
    db.versions.get((id, version))?.content else fail calls.not_found("There's no such version.")
  if content == current {
    fail calls.invalid(
      "The current version is identical to version {version}, so there's nothing to save."
    )
  }

  if content.has_same_words(current) { return Choice { content, evidence: none } }
  heard = access.feedback_on(db, staff, id)
  evidence = Evidence { heard, version, alike: versions_with(db, id, content) }
  proof evidence_agrees(db, id, evidence, content)
  Choice { content, evidence }
}

// The numbers of the versions that have this title and text, spacing apart.
fn versions_with(db: State, id: Str, words: Content) -> List<Int> {
  claim every number: Int {
    result.has(number)
      == (db.versions.row((id, number)) is some(saved) and saved.content.has_same_words(words))
  }

  history = db.versions.all().under(id).to_list()
  alike = history.filter(row => row.1.content.has_same_words(words))

  // For the claim, none is made up: each that's kept is a saved version with these words.
  prove every row in alike {
    identical(db.versions.row((id, row.0.1)), some(row.1)) and row.1.content.has_same_words(words)
  }

  // And none is missed: the walk reaches every saved version,
  prove every number: Int {
    if db.versions.row((id, number)) is some(saved) {
      any row in history { row.0.1 == number and identical(row.1, saved) }
    }
  }

  // and the filter keeps each one that has the words.
  prove every row in history {
    if row.1.content.has_same_words(words) {
      any it in alike { it.0.1 == row.0.1 }
    }
  }

  alike.map(row => row.0.1)
}

// The evidence answers its two questions as meaning.stet does from the saved rows.
proof fn evidence_agrees(db: State, id: Text, evidence: Evidence, words: Content) {
  require meaning.is_feedback_on(db, id, evidence.heard)
  require every number: Int {
    evidence.alike.has(number)
      == (db.versions.row((id, number)) is some(saved) and saved.content.has_same_words(words))
  }

  claim every reason: Reason {
    evidence.has_older_complaint(reason) != meaning.came_after(db, id, evidence.version, reason)
  }

  claim every reason: Reason {
    evidence.was_raised_against_its_words(reason)
      == meaning.was_raised_against(db, id, words, reason)
  }
}
