// The writers' list of which articles most need a rewrite.
import text_search
import server/backend { Staff }
import ../share/reasons { Reason }
import ./access
import ./feedback { Feedback, Score, Tally }
import ./meaning
import ./meaning_proofs
import ./roles { Role }
import ./state { Content, State, Verdict, VerdictKey }

// An article is `not_rated` until some version of it has had a verdict.
pub type Health = not_rated | clear | has_complaints

pub data RankedArticle {
  key id: Text,
  title: Text,
  topic: Text,
  version: Int,
  standing: Size,
  flags: Size,  // how many of its reasons are flagged
  tallies: List<Tally>,
  score: Score,  // for the current version
  health: Health,
}

export query articles(staff: Staff, db: State) -> List<RankedArticle> {
  claim if staff.role >= Role.writer.rank() { succeeds }

  // Each published article is listed once, and no other is.
  claim if succeeds { result.all_distinct(row => row.id) }
  claim if succeeds {
    every id: Text {
      meaning.is_published(db, id) == any row in result { row.id == id }
    }
  }

  // Its figures are those of its own saved verdicts and ticks.
  claim if succeeds {
    every row in result {
      db.articles.row(row.id)?.latest == row.version and meaning.has_true_figures(db, row)
    }
  }

  claim if succeeds { are_worst_first(result) }

  published = access.published_articles(db)
  worst_first(published.keys().map(id => summary(db, staff, id, published[id].latest)))
}

pub fn summary(db: State, staff: Staff, id: Str, version: Int) -> RankedArticle {
  claim succeeds == (staff.role >= Role.writer.rank())
  claim if succeeds { result.id == id and result.version == version }
  claim if succeeds { meaning.has_true_figures(db, result) }

  content = db.version(id, version).content
  heard = access.feedback_on(db, staff, id)
  proof meaning_proofs.tallies_agree(db, id, heard)
  proof meaning_proofs.score_agrees(db, id, heard, version)
  row_for(id, version, content, heard)
}

fn row_for(id: Str, version: Int, content: Content, heard: Feedback) -> RankedArticle {
  tallies = heard.tallies()
  standing = tallies.sum(tally => tally.standing)
  RankedArticle {
    id,
    title: content.title,
    topic: content.topic,
    version,
    standing,
    flags: tallies.count(tally => tally.raised_again > 0),
    tallies,
    score: heard.score(version),
    health: health_of(heard.verdicts.size, standing),
  }
}

table health_of(verdicts: Size, standing: Size) -> Health {
  0 | _ => :not_rated
  _ | 0 => :clear
  _ | _ => :has_complaints
}

// The most standing complaints come first, and among equals, the most flags.
spec fn are_worst_first(rows: [RankedArticle]) -> Bool {
  every i in 1..rows.size {
    (rows[i - 1].standing, rows[i - 1].flags) >= (rows[i].standing, rows[i].flags)
  }
}

fn worst_first(rows: [RankedArticle]) -> List<RankedArticle> {
  claim is_permutation(result, rows)
  claim are_worst_first(result)

  by_flags = rows.sorted_by(row => (-row.flags, text_search.fold(row.title)))
  by_flags.sorted_by(row => -row.standing)
}

// ## The harm that true figures rule out

// A reader's complaint shows in the ranking until they withdraw it or a later version ticks its
// reason.
pub proof fn no_complaint_goes_unheard(
  db: State,
  row: RankedArticle,
  key: VerdictKey,
  verdict: Verdict,
  reason: Reason,
) {
  require meaning.has_true_figures(db, row)
  require key.0 == row.id and meaning.verdict_at(db, key) == verdict
  require verdict.answer == :failed(reason) and not verdict.is_withdrawn
  require every version: Int {
    if meaning.is_ticked(db, row.id, version, reason) { version <= verdict.given_during }
  }

  claim row.standing > 0 and any tally in row.tallies { tally.reason == reason }

  meaning_proofs.saved_verdict_is_listed(db, key, verdict)
  prove meaning.standing(db, row.id, reason) > 0
  prove every other: Reason { meaning.standing(db, row.id, other) >= 0 }
  prove Reason.all.has(reason)
}

// A writer's cure isn't flagged over what was said of older versions, sent too late or withdrawn.
pub proof fn no_cure_is_blamed_for_the_past(
  db: State,
  row: RankedArticle,
  cure: Int,
  reason: Reason,
) {
  require meaning.has_true_figures(db, row) and meaning.is_ticked(db, row.id, cure, reason)
  require every key: VerdictKey {
    if key.0 == row.id
        and meaning.verdict_at(db, key) is some(it)
        and it.answer == :failed(reason) {
      it.version < cure or it.version < it.given_during or it.is_withdrawn
    }
  }

  claim every tally in row.tallies {
    if tally.reason == reason { tally.raised_again == 0 }
  }

  prove every it in meaning.verdicts_on(db, row.id) {
    not (meaning.stands(db, row.id, it, reason) and it.version == it.given_during)
  } by {
    meaning_proofs.listed_verdict_is_saved(db, row.id, it)
  }
}
