// Undoing rewrites, by saving an earlier version's content as the next version.
import calls
import server/backend { Staff, Tx }
import ../share/reasons { Reason }
import ./access
import ./cures
import ./feedback { Feedback, Tally }
import ./state { Content, State, Version }

// What a writer is asked to confirm. `version` is the chosen one, and `latest` is the one that it
// would replace. `ticks` has each reason that it would tick, commonest first.
pub data Plan { version: Int, latest: Int, ticks: List<Tally>, has_same_words: Bool }

export query plan(staff: Staff, db: State, id: Text, version: Int) -> Plan {
  latest = access.published_article(db, id).latest
  current = db.version(id, latest).content
  has_same_words = content_to_restore(db, id, version, current).has_same_words(current)
  heard = access.feedback_on(db, staff, id)

  // A change of spacing or topic cures nothing, whichever way it goes.
  ticks = if has_same_words { [] } else { brought_after(heard, version) }
  Plan { version, latest, ticks, has_same_words }
}

// `latest` and `ticks` are those of the plan that the writer confirmed. The ticks aren't worked out
// again, since complaints may have come or gone while they read it.
export mutation confirm(
  staff: Staff,
  edit db: State,
  edit tx: Tx,
  id: Text,
  version: Int,
  latest: Int,
  ticks: List<Reason>,
) {
  var article = access.published_article(db, id)
  if article.latest != latest {
    fail calls.invalid(
      "Someone has saved version {article.latest} meanwhile. Look at it before you go back."
    )
  }

  current = db.version(id, latest).content
  content = content_to_restore(db, id, version, current)
  if not ticks.is_empty() and content.has_same_words(current) {
    fail calls.invalid("Version {version} differs only in spacing or topic, so it cures nothing.")
  }

  heard = access.feedback_on(db, staff, id)
  ticked = Reason.all.filter(reason => ticks.has(reason))
  if ticked.any(reason => stands_up_to(heard, version, reason)) {
    fail calls.invalid(
      "That would now set aside a complaint about version {version} or an earlier one. Please start again."
    )
  }

  article.latest += 1
  restored = Version {
    content,
    author_id: tx.user_id,
    saved_at: tx.now,
    cures: ticked,
    note: "Back to version {version}",
  }

  db.versions.insert((id, article.latest), restored)
  db.articles.put(id, article)
}

fn content_to_restore(db: State, id: Str, version: Int, current: Content) -> Content {
  chosen = db.versions.get((id, version)) else fail calls.not_found("There's no such version.")
  if chosen.content == current {
    fail calls.invalid(
      "The current version is identical to version {version}, so there's nothing to save."
    )
  }

  chosen.content
}

// The reasons whose standing complaints are all about later versions.
fn brought_after(heard: Feedback, version: Int) -> List<Tally> {
  heard.tallies().filter(tally => not stands_up_to(heard, version, tally.reason))
}

// True if a complaint with this reason stands against this version or an earlier one.
fn stands_up_to(heard: Feedback, version: Int, reason: Reason) -> Bool {
  heard.verdicts.any(it => {
    it.version <= version
      and it.answer == :failed(reason)
      and cures.is_standing(it.as_complaint(reason), heard.rewrites)
  })
}
