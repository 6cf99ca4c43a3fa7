// Undoing rewrites, by saving an earlier version's content as the next version.
import calls
import server/backend { Staff, Tx }
import ../share/reasons { Reason }
import ./access
import ./cures
import ./feedback { Feedback, Tally }
import ./meaning
import ./meaning_proofs
import ./roles { Role }
import ./state { Content, State }
import ./writing { Revision }

// What a writer is asked to confirm. `version` is the chosen one, and `latest` is the one that it
// would replace. `ticks` has each reason that it would tick, commonest first.
pub data Plan { version: Int, latest: Int, ticks: List<Tally>, has_same_words: Bool }

export query plan(staff: Staff, db: State, id: Text, version: Int) -> Plan {
  claim succeeds == (staff.role >= Role.writer.rank() and meaning.can_go_back(db, id, version))
  claim if succeeds {
    result.version == version and db.articles.row(id)?.latest == result.latest
  }

  // It names just the reasons that came with the undone versions, each once and with its count.
  claim if succeeds {
    every reason: Reason {
      (any it in result.ticks { it.reason == reason })
        == (meaning.standing(db, id, reason) > 0 and meaning.may_tick(db, id, version, reason))
    }
  }

  claim if succeeds { result.ticks.all_distinct(it => it.reason) }
  claim if succeeds {
    every it in result.ticks { it.standing == meaning.standing(db, id, it.reason) }
  }

  latest = access.published_article(db, id).latest
  current = db.version(id, latest).content
  content = content_to_restore(db, id, version, current)
  has_same_words = content.has_same_words(current)
  heard = access.feedback_on(db, staff, id)
  known_faults = raised_against(db, id, heard, content)
  proof meaning_proofs.tallies_agree(db, id, heard)
  proof stands_up_to_agrees(db, id, heard, version)

  // A change of spacing or topic cures nothing, whichever way it goes.
  ticks = if has_same_words { [] } else { brought_after(heard, version, known_faults) }
  Plan { version, latest, ticks, has_same_words }
}

// `latest` and `ticks` are those of the plan that the writer confirmed. The ticks aren't worked out
// again, since complaints may have come or gone while they read it.
export mutation confirm(
  staff: Staff,
  edit db: State,
  edit tx: Tx,
  id: Text,
  version: Int,
  latest: Int,
  ticks: List<Reason>,
) {
  claim succeeds
    == (staff.role >= Role.writer.rank()
      and meaning.can_go_back(old db, id, version)
      and (old db).articles.row(id)?.latest == latest
      and every reason in ticks { meaning.may_tick(old db, id, version, reason) })

  // The new version is the current one, with the chosen content and just the ticks that were sent.
  claim if succeeds {
    db.articles.row(id) is some(after)
      and after.latest - 1 == latest
      and not after.is_archived
      and db.versions.row((id, after.latest)) is some(saved)
      and (old db).versions.row((id, version))?.content == saved.content
      and saved.author_id == tx.user_id
      and saved.note == "Back to version {version}"
      and every reason: Reason { saved.cures.has(reason) == ticks.has(reason) }
  }

  // Nothing else is touched.
  claim identical(db, State { ..old db, articles: db.articles, versions: db.versions })
  claim db.articles.differs_only_at(old db.articles, id)
  claim if succeeds and db.articles.row(id) is some(after) {
    (old db).versions.row((id, after.latest)) is none
      and db.versions.differs_only_at(old db.versions, (id, after.latest))
  }

  // No reader loses a complaint about the text that has come back, or about an older one. And no
  // complaint stands that didn't before.
  claim if succeeds {
    every it in meaning.verdicts_on(old db, id) {
      every reason: Reason {
        if meaning.stands(old db, id, it, reason) {
          it.version > version or meaning.stands(db, id, it, reason)
        } else {
          not meaning.stands(db, id, it, reason)
        }
      }
    }
  }

  // What's published never claims to cure a complaint that its own words have had.
  claim if succeeds and db.articles.row(id) is some(after) {
    db.versions.row((id, after.latest)) is some(saved) and every reason in saved.cures {
      not meaning.was_raised_against(old db, id, saved.content, reason)
    }
  }

  article = access.published_article(db, id)
  if article.latest != latest {
    fail calls.invalid(
      "Someone has saved version {article.latest} meanwhile. Look at it before you go back."
    )
  }

  current = db.version(id, latest).content
  content = content_to_restore(db, id, version, current)
  if not ticks.is_empty() and content.has_same_words(current) {
    fail calls.invalid("Version {version} differs only in spacing or topic, so it cures nothing.")
  }

  heard = access.feedback_on(db, staff, id)
  proof stands_up_to_agrees(db, id, heard, version)
  ticked = Reason.all.filter(reason => ticks.has(reason))
  if ticked.any(reason => stands_up_to(heard, version, reason)) {
    fail calls.invalid(
      "That would now set aside a complaint about version {version} or an earlier one. Please start again."
    )
  }

  known_faults = raised_against(db, id, heard, content)
  if ticked.any(reason => known_faults.has(reason)) {
    fail calls.invalid(
      "Version {version}'s title and text have had one of those complaints too. Please start again."
    )
  }

  prove every reason in ticks { ticked.has(reason) and not known_faults.has(reason) }
  prove every reason in ticks { not meaning.was_raised_against(db, id, content, reason) }

  restored = Revision { content, cures: ticked, note: "Back to version {version}" }
  writing.save_next_version(edit db, tx, id, article, restored)
}

fn content_to_restore(db: State, id: Str, version: Int, current: Content) -> Content {
  chosen = db.versions.get((id, version)) else fail calls.not_found("There's no such version.")
  if chosen.content == current {
    fail calls.invalid(
      "The current version is identical to version {version}, so there's nothing to save."
    )
  }

  chosen.content
}

// The reasons whose standing complaints are all about later versions, apart from `known_faults`.
fn brought_after(heard: Feedback, version: Int, known_faults: [Reason]) -> List<Tally> {
  claim result.all_distinct(it => it.reason)
  claim every it in result { it == heard.tally(it.reason) }
  claim every reason: Reason {
    (any it in result { it.reason == reason })
      == (heard.tally(reason).standing > 0
        and not stands_up_to(heard, version, reason)
        and not known_faults.has(reason))
  }

  heard.tallies().filter(tally => {
    not stands_up_to(heard, version, tally.reason) and not known_faults.has(tally.reason)
  })
}

// The reasons that readers have raised against any version with these words. A complaint counts
// even if it's late or set aside, but not if it's withdrawn.
fn raised_against(db: State, id: Str, heard: Feedback, words: Content) -> List<Reason> {
  claim if meaning.is_feedback_on(db, id, heard) {
    every reason: Reason {
      result.has(reason) == meaning.was_raised_against(db, id, words, reason)
    }
  }

  alike = versions_with(db, id, words)
  Reason.all.filter(reason => heard.verdicts.any(it => {
    it.answer == :failed(reason) and not it.is_withdrawn and alike.has(it.version)
  }))
}

fn versions_with(db: State, id: Str, words: Content) -> List<Int> {
  claim every number: Int {
    result.has(number)
      == (db.versions.row((id, number)) is some(saved) and saved.content.has_same_words(words))
  }

  history = db.versions.all().under(id).to_list()
  alike = history.filter(row => row.1.content.has_same_words(words))
  prove every row in alike {
    identical(db.versions.row((id, row.0.1)), some(row.1)) and row.1.content.has_same_words(words)
  }

  prove every number: Int {
    if db.versions.row((id, number)) is some(saved) {
      any row in history { row.0.1 == number and identical(row.1, saved) }
    }
  }

  prove every row in history {
    if row.1.content.has_same_words(words) {
      any it in alike { it.0.1 == row.0.1 }
    }
  }

  alike.map(row => row.0.1)
}

// True if a complaint with this reason stands against this version or an earlier one.
fn stands_up_to(heard: Feedback, version: Int, reason: Reason) -> Bool {
  heard.verdicts.any(it => {
    it.version <= version
      and it.answer == :failed(reason)
      and cures.is_standing(it.as_complaint(reason), heard.rewrites)
  })
}

proof fn stands_up_to_agrees(db: State, id: Text, heard: Feedback, version: Int) {
  require meaning.is_feedback_on(db, id, heard)

  claim every reason: Reason {
    stands_up_to(heard, version, reason) != meaning.came_after(db, id, version, reason)
  }
}
