// What a writer sees of one article: its complaints, its versions, and whether their cures held.
import calls
import server/backend { Staff }
import ./access
import ./account
import ./feedback { CureResult, Feedback, Ledger, Score }
import ./meaning
import ./meaning_proofs
import ./ranking { RankedArticle }
import ./roles { Role }
import ./state { Content, State, Version }
import ../share/reasons { Reason }

pub data VersionEntry {
  key number: Int,
  author: Text,
  saved_at: Moment,
  note: Text,
  score: Score,
  cures: List<CureResult>,
}

// `versions` has the newest first.
pub data Report { summary: RankedArticle, is_archived: Bool, versions: List<VersionEntry> }

export query overview(staff: Staff, db: State, id: Text) -> Report {
  claim succeeds == (staff.role >= Role.writer.rank() and db.articles.row(id) is not none)
  claim if succeeds {
    result.summary.id == id
      and db.articles.row(id)?.latest == result.summary.version
      and meaning.has_true_figures(db, result.summary)
  }

  // It has each version, newest first, with the figures of the saved verdicts and ticks.
  claim if succeeds {
    every entry in result.versions { meaning.is_true_entry(db, id, entry) }
  }

  claim if succeeds {
    result.versions.strictly_sorted((a, b) => a.number > b.number)
  }

  claim if succeeds {
    every number: Int {
      db.versions.row((id, number)) is none
        or any entry in result.versions { entry.number == number }
    }
  }

  article = access.article_for_writer(db, staff, id)
  heard = access.feedback_on(db, staff, id)
  versions = history(db, id, heard)
  summary = ranking.summary(db, staff, id, article.latest)
  Report { summary, is_archived: article.is_archived, versions }
}

pub fn history(db: State, id: Str, heard: Feedback) -> List<VersionEntry> {
  ledgers = Reason.all.map(reason => heard.ledger(reason))
  heard.rewrites.map(rewrite => entry_for(db, id, heard, ledgers, rewrite.number)).reversed()
}

fn entry_for(db: State, id: Str, heard: Feedback, ledgers: [Ledger], number: Int) -> VersionEntry {
  proved require ledgers.map(ledger => ledger.reason) == Reason.all
  proved require every ledger in ledgers { ledger.adds_up(heard, number) }
  claim result.number == number
  claim if meaning.is_feedback_on(db, id, heard) { meaning.is_true_entry(db, id, result) } by {
    meaning_proofs.score_agrees(db, id, heard, number)
    prove every ledger in ledgers {
      meaning.is_true_result(db, id, ledger.cure_result(number))
    } by {
      meaning_proofs.result_agrees(db, id, heard, ledger, number)
    }
  }

  Version { author_id, saved_at, note, cures, .. } = db.version(id, number)
  VersionEntry {
    number,
    author: account.name_of(db, author_id),
    saved_at,
    note,
    score: heard.score(number),
    cures: cures.map(reason => ledgers[Int(reason)].cure_result(number)),
  }
}

// `before` is none for an article's first version.
pub data Change { before: Content?, after: Content }

export query change(_: Staff, db: State, id: Text, version: Int) -> Change {
  saved = db.versions.get((id, version)) else fail calls.not_found("There's no such version.")
  Change { before: db.versions.get((id, version - 1))?.content, after: saved.content }
}
