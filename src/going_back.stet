// Undoing rewrites, by saving an earlier version's content as the next version.
import calls
import server/backend { Staff, Tx }
import ../share/reasons { Reason }
import ./access
import ./cures
import ./feedback { Feedback, Tally }
import ./meaning
import ./meaning_proofs
import ./roles { Role }
import ./state { Content, State }
import ./writing { Revision }

// What a writer is asked to confirm. `version` is the chosen one, and `latest` is the one that it
// would replace. `ticks` has each reason that it would tick, commonest first.
pub data Plan { version: Int, latest: Int, ticks: List<Tally>, has_same_words: Bool }

export query plan(staff: Staff, db: State, id: Text, version: Int) -> Plan {
  claim succeeds == (staff.role >= Role.writer.rank() and meaning.can_go_back(db, id, version))
  claim if succeeds {
    result.version == version and db.articles.row(id)?.latest == result.latest
  }

  // It names just the reasons whose standing complaints all came with the undone versions, and that
  // the chosen words have never had. It names none if only spacing or the topic would change.
  claim if succeeds {
    every reason: Reason {
      (any it in result.ticks { it.reason == reason })
        == (meaning.standing(db, id, reason) > 0 and meaning.may_tick(db, id, version, reason))
    }
  }

  // Each is named once, with its true count.
  claim if succeeds { result.ticks.all_distinct(it => it.reason) }
  claim if succeeds {
    every it in result.ticks { it.standing == meaning.standing(db, id, it.reason) }
  }

  latest = access.published_article(db, id).latest
  choice = choose(db, staff, id, version, latest)
  ticks = proposed_ticks(db, choice)
  Plan { version, latest, ticks, has_same_words: choice.heard is none }
}

// `latest` and `ticks` are those of the plan that the writer confirmed. The ticks aren't worked out
// again, since complaints may have come or gone while they read it.
export mutation confirm(
  staff: Staff,
  edit db: State,
  edit tx: Tx,
  id: Text,
  version: Int,
  latest: Int,
  ticks: List<Reason>,
) {
  claim succeeds
    == (staff.role >= Role.writer.rank()
      and meaning.can_go_back(old db, id, version)
      and (old db).articles.row(id)?.latest == latest
      and every reason in ticks { meaning.may_tick(old db, id, version, reason) })

  // The new version is the current one, with the chosen content and just the ticks that were sent.
  claim if succeeds {
    db.articles.row(id) is some(after)
      and after.latest - 1 == latest
      and not after.is_archived
      and db.versions.row((id, after.latest)) is some(saved)
      and (old db).versions.row((id, version))?.content == saved.content
      and saved.author_id == tx.user_id
      and saved.note == "Back to version {version}"
      and every reason: Reason { saved.cures.has(reason) == ticks.has(reason) }
  }

  // Nothing else is touched.
  claim identical(db, State { ..old db, articles: db.articles, versions: db.versions })
  claim db.articles.differs_only_at(old db.articles, id)
  claim if succeeds and db.articles.row(id) is some(after) {
    (old db).versions.row((id, after.latest)) is none
      and db.versions.differs_only_at(old db.versions, (id, after.latest))
  }

  // No reader loses a complaint about the text that has come back, or about an older one. And no
  // complaint stands that didn't before.
  claim if succeeds {
    every it in meaning.verdicts_on(old db, id) {
      every reason: Reason {
        if meaning.stands(old db, id, it, reason) {
          it.version > version or meaning.stands(db, id, it, reason)
        } else {
          not meaning.stands(db, id, it, reason)
        }
      }
    }
  }

  // What's published never claims to cure a complaint that its own words have had.
  claim if succeeds and db.articles.row(id) is some(after) {
    db.versions.row((id, after.latest)) is some(saved) and every reason in saved.cures {
      not meaning.was_raised_against(old db, id, saved.content, reason)
    }
  }

  article = access.published_article(db, id)
  if article.latest != latest {
    fail calls.invalid(
      "Someone has saved version {article.latest} meanwhile. Look at it before you go back."
    )
  }

  choice = choose(db, staff, id, version, latest)
  check_ticks(db, choice, ticks)
  restored = Revision { content: choice.content, cures: ticks, note: "Back to version {version}" }
  writing.save_next_version(edit db, tx, id, article, restored)
}

// ## The chosen version

// `heard` is none if going back would change only spacing or the topic, since no verdict could then
// allow a tick.
data Choice { id: Text, version: Int, content: Content, heard: Feedback? }

fn choose(db: State, staff: Staff, id: Text, version: Int, latest: Int) -> Choice {
  proved require meaning.is_published(db, id) and db.articles.row(id)?.latest == latest
  claim succeeds == (staff.role >= Role.writer.rank() and meaning.can_go_back(db, id, version))
  claim if succeeds {
    result.id == id and result.version == version and result.is_true(db)
  }

  // Its objections are to just the reasons that meaning.stet says can't be ticked.
  claim if succeeds {
    every reason: Reason {
      has_no_objection(db, result, reason) == meaning.may_tick(db, id, version, reason)
    }
  }

  access.check_writer(staff)
  current = db.version(id, latest).content
  content =
    db.versions.get((id, version))?.content else fail calls.not_found("There's no such version.")
  if content == current {
    fail calls.invalid(
      "The current version is identical to version {version}, so there's nothing to save."
    )
  }

  heard = if content.has_same_words(current) { none } else { access.feedback_on(db, staff, id) }
  Choice { id, version, content, heard }
}

// ## The rule for a tick
// `barred_by` is the rule. A plan leaves out what any objection bars, and a confirmation is refused
// for the first objection that bars one of its ticks.

// These go from the cheapest to test to the dearest.
type Objection = only_spacing | older_complaint | raised_against_its_words

fn refusal(objection: Objection, version: Int) -> Text {
  match objection {
    :only_spacing => "Version {version} differs only in spacing or topic, so it cures nothing."
    :older_complaint => "That would now set aside a complaint about version {version} or an earlier one. Please start again."
    :raised_against_its_words =>
      "Version {version}'s title and text have had one of those complaints too. Please start again."
  }
}

// Those of `reasons` that this objection keeps from being ticked.
fn barred_by(db: State, choice: Choice, objection: Objection, reasons: [Reason]) -> List<Reason> {
  proved require choice.is_true(db)
  claim every reason: Reason {
    result.has(reason) == (reasons.has(reason) and applies(db, choice, objection, reason))
  }

  heard = choice.heard else return if objection is :only_spacing { reasons } else { [] }
  match objection {
    :only_spacing => []
    :older_complaint => reasons.filter(it => has_older_complaint(heard, choice.version, it))
    :raised_against_its_words => {
      alike = versions_with(db, choice.id, choice.content)
      reasons.filter(it => was_raised_against(heard, alike, it))
    }
  }
}

// The reasons that have standing complaints and no objection, commonest first.
fn proposed_ticks(db: State, choice: Choice) -> List<Tally> {
  proved require choice.is_true(db)
  claim result.all_distinct(it => it.reason)
  claim every it in result { it.standing == meaning.standing(db, choice.id, it.reason) }
  claim every reason: Reason {
    (any it in result { it.reason == reason })
      == (meaning.standing(db, choice.id, reason) > 0 and has_no_objection(db, choice, reason))
  }

  heard = choice.heard else return []

  // The claims count saved rows, and this ties the tallies to those.
  proof meaning_proofs.tallies_agree(db, choice.id, heard)
  tallies = heard.tallies()
  reasons = tallies.map(it => it.reason)
  barred = Objection.all.flat_map(objection => barred_by(db, choice, objection, reasons))

  // For the last claim: the objections' lists together have just the reasons that can't be ticked.
  prove every it in tallies {
    barred.has(it.reason) != has_no_objection(db, choice, it.reason)
  }

  tallies.filter(it => not barred.has(it.reason))
}

fn check_ticks(db: State, choice: Choice, ticks: [Reason]) {
  proved require choice.is_true(db)
  claim succeeds == every reason in ticks { has_no_objection(db, choice, reason) }

  reasons = Reason.all.filter(reason => ticks.has(reason))  // A caller may have repeated them.
  for objection in Objection.all {
    if barred_by(db, choice, objection, reasons).first() is some(barred) {
      // For the claim, this is the tick that has an objection.
      prove ticks.has(barred) and applies(db, choice, objection, barred)
      fail calls.invalid(refusal(objection, choice.version))
    }
  }
}

// True if a complaint with this reason stands against this version or an earlier one.
fn has_older_complaint(heard: Feedback, version: Int, reason: Reason) -> Bool {
  heard.verdicts.any(it => {
    it.version <= version
      and it.answer == :failed(reason)
      and cures.is_standing(it.as_complaint(reason), heard.rewrites)
  })
}

// A complaint counts even if it's late or set aside, but not if it's withdrawn.
fn was_raised_against(heard: Feedback, versions: [Int], reason: Reason) -> Bool {
  heard.verdicts.any(it => {
    it.answer == :failed(reason) and not it.is_withdrawn and versions.has(it.version)
  })
}

// The numbers of the versions that have this title and text, spacing apart.
fn versions_with(db: State, id: Str, words: Content) -> List<Int> {
  claim every number: Int {
    result.has(number)
      == (db.versions.row((id, number)) is some(saved) and saved.content.has_same_words(words))
  }

  history = db.versions.all().under(id).to_list()
  alike = history.filter(row => row.1.content.has_same_words(words))

  // For the claim, none is made up: each that's kept is a saved version with these words.
  prove every row in alike {
    identical(db.versions.row((id, row.0.1)), some(row.1)) and row.1.content.has_same_words(words)
  }

  // And none is missed: the walk reaches every saved version,
  prove every number: Int {
    if db.versions.row((id, number)) is some(saved) {
      any row in history { row.0.1 == number and identical(row.1, saved) }
    }
  }

  // and the filter keeps each one that has the words.
  prove every row in history {
    if row.1.content.has_same_words(words) {
      any it in alike { it.0.1 == row.0.1 }
    }
  }

  alike.map(row => row.0.1)
}

// ## What the helpers' claims say, in terms of the saved rows

// It has that version's content, and the article's own verdicts and ticks.
spec fn Choice.is_true(self, db: State) -> Bool {
  db.versions.row((@id, @version))?.content == @content
    and if @heard is some(heard) { meaning.is_feedback_on(db, @id, heard) }
}

spec fn applies(db: State, choice: Choice, objection: Objection, reason: Reason) -> Bool {
  Choice { id, version, content, .. } = choice
  if choice.heard is none { return objection is :only_spacing }
  match objection {
    :only_spacing => false
    :older_complaint => not meaning.came_after(db, id, version, reason)
    :raised_against_its_words => meaning.was_raised_against(db, id, content, reason)
  }
}

spec fn has_no_objection(db: State, choice: Choice, reason: Reason) -> Bool {
  not applies(db, choice, :only_spacing, reason)
    and not applies(db, choice, :older_complaint, reason)
    and not applies(db, choice, :raised_against_its_words, reason)
}
