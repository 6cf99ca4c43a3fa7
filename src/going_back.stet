// Undoing rewrites, by saving an earlier version's content as the next version.
import calls
import server/backend { Staff, Tx }
import ../share/reasons { Reason }
import ./access
import ./cures
import ./feedback { Feedback, Tally }
import ./meaning
import ./meaning_proofs
import ./roles { Role }
import ./state { Content, State, Version }

// What a writer is asked to confirm. `version` is the chosen one, and `latest` is the one that it
// would replace. `ticks` has each reason that it would tick, commonest first.
pub data Plan { version: Int, latest: Int, ticks: List<Tally>, has_same_words: Bool }

export query plan(staff: Staff, db: State, id: Text, version: Int) -> Plan {
  claim succeeds == (staff.role >= Role.writer.rank() and meaning.can_go_back(db, id, version))
  claim if succeeds {
    result.version == version and db.articles.row(id)?.latest == result.latest
  }

  // It names just the reasons that came with the undone versions, each once and with its count.
  claim if succeeds {
    every reason: Reason {
      (any it in result.ticks { it.reason == reason })
        == (meaning.standing(db, id, reason) > 0 and meaning.may_tick(db, id, version, reason))
    }
  }

  claim if succeeds { result.ticks.all_distinct(it => it.reason) }
  claim if succeeds {
    every it in result.ticks { it.standing == meaning.standing(db, id, it.reason) }
  }

  latest = access.published_article(db, id).latest
  current = db.version(id, latest).content
  has_same_words = content_to_restore(db, id, version, current).has_same_words(current)
  heard = access.feedback_on(db, staff, id)
  proof meaning_proofs.tallies_agree(db, id, heard)
  proof stands_up_to_agrees(db, id, heard, version)

  // A change of spacing or topic cures nothing, whichever way it goes.
  ticks = if has_same_words { [] } else { brought_after(heard, version) }
  Plan { version, latest, ticks, has_same_words }
}

// `latest` and `ticks` are those of the plan that the writer confirmed. The ticks aren't worked out
// again, since complaints may have come or gone while they read it.
export mutation confirm(
  staff: Staff,
  edit db: State,
  edit tx: Tx,
  id: Text,
  version: Int,
  latest: Int,
  ticks: List<Reason>,
) {
  claim succeeds
    == (staff.role >= Role.writer.rank()
      and meaning.can_go_back(old db, id, version)
      and (old db).articles.row(id)?.latest == latest
      and every reason in ticks { meaning.may_tick(old db, id, version, reason) })

  // The new version is the current one, with the chosen content and just the ticks that were sent.
  claim if succeeds {
    db.articles.row(id) is some(after)
      and after.latest - 1 == latest
      and not after.is_archived
      and db.versions.row((id, after.latest)) is some(saved)
      and (old db).versions.row((id, version))?.content == saved.content
      and saved.author_id == tx.user_id
      and saved.note == "Back to version {version}"
      and every reason: Reason { saved.cures.has(reason) == ticks.has(reason) }
  }

  // Nothing else is touched.
  claim identical(db, State { ..old db, articles: db.articles, versions: db.versions })
  claim db.articles.differs_only_at(old db.articles, id)
  claim if succeeds and db.articles.row(id) is some(after) {
    (old db).versions.row((id, after.latest)) is none
      and db.versions.differs_only_at(old db.versions, (id, after.latest))
  }

  // No reader loses a complaint about the text that has come back, or about an older one. And no
  // complaint stands that didn't before.
  claim if succeeds {
    every it in meaning.verdicts_on(old db, id) {
      every reason: Reason {
        if meaning.stands(old db, id, it, reason) {
          it.version > version or meaning.stands(db, id, it, reason)
        } else {
          not meaning.stands(db, id, it, reason)
        }
      }
    }
  }

  // What's published never claims to cure a complaint that its own words have had.
  claim if succeeds and db.articles.row(id) is some(after) {
    db.versions.row((id, after.latest)) is some(saved) and every reason in saved.cures {
      not meaning.was_raised_against(old db, id, saved.content, reason)
    }
  }

  var article = access.published_article(db, id)
  if article.latest != latest {
    fail calls.invalid(
      "Someone has saved version {article.latest} meanwhile. Look at it before you go back."
    )
  }

  current = db.version(id, latest).content
  content = content_to_restore(db, id, version, current)
  if not ticks.is_empty() and content.has_same_words(current) {
    fail calls.invalid("Version {version} differs only in spacing or topic, so it cures nothing.")
  }

  heard = access.feedback_on(db, staff, id)
  proof stands_up_to_agrees(db, id, heard, version)
  ticked = Reason.all.filter(reason => ticks.has(reason))
  if ticked.any(reason => stands_up_to(heard, version, reason)) {
    fail calls.invalid(
      "That would now set aside a complaint about version {version} or an earlier one. Please start again."
    )
  }

  article.latest += 1
  restored = Version {
    content,
    author_id: tx.user_id,
    saved_at: tx.now,
    cures: ticked,
    note: "Back to version {version}",
  }

  db.versions.insert((id, article.latest), restored)
  db.articles.put(id, article)
}

fn content_to_restore(db: State, id: Str, version: Int, current: Content) -> Content {
  chosen = db.versions.get((id, version)) else fail calls.not_found("There's no such version.")
  if chosen.content == current {
    fail calls.invalid(
      "The current version is identical to version {version}, so there's nothing to save."
    )
  }

  chosen.content
}

// The reasons whose standing complaints are all about later versions.
fn brought_after(heard: Feedback, version: Int) -> List<Tally> {
  heard.tallies().filter(tally => not stands_up_to(heard, version, tally.reason))
}

// True if a complaint with this reason stands against this version or an earlier one.
fn stands_up_to(heard: Feedback, version: Int, reason: Reason) -> Bool {
  heard.verdicts.any(it => {
    it.version <= version
      and it.answer == :failed(reason)
      and cures.is_standing(it.as_complaint(reason), heard.rewrites)
  })
}

proof fn stands_up_to_agrees(db: State, id: Text, heard: Feedback, version: Int) {
  require meaning.is_feedback_on(db, id, heard)

  claim every reason: Reason {
    stands_up_to(heard, version, reason) != meaning.came_after(db, id, version, reason)
  }
}
