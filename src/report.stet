// What a writer sees of one article: its complaints, its versions, and whether their cures held.
import calls
import server/backend { Staff }
import ./access
import ./account
import ./feedback { CureResult, Score }
import ./ranking { RankedArticle }
import ./state { Content, State, Version }

pub data VersionEntry {
  key number: Int,
  author: Text,
  saved_at: Moment,
  note: Text,
  score: Score,
  cures: List<CureResult>,
}

// `versions` has the newest first.
pub data Report { summary: RankedArticle, is_archived: Bool, versions: List<VersionEntry> }

export query overview(staff: Staff, db: State, id: Text) -> Report {
  article = access.article_for_writer(db, staff, id)
  heard = access.feedback_on(db, staff, id)
  versions = db.versions.all().under(id).reversed().map(row => {
    number = row.key().1
    Version { author_id, saved_at, note, cures, .. } = row.value()
    VersionEntry {
      number,
      author: account.name_of(db, author_id),
      saved_at,
      note,
      score: heard.score(number),
      cures: cures.map(reason => heard.cure_result(number, reason)),
    }
  })

  summary = ranking.summary(db, staff, id, article.latest)
  Report { summary, is_archived: article.is_archived, versions }
}

// `before` is none for an article's first version.
pub data Change { before: Content?, after: Content }

export query change(_: Staff, db: State, id: Text, version: Int) -> Change {
  saved = db.versions.get((id, version)) else fail calls.not_found("There's no such version.")
  Change { before: db.versions.get((id, version - 1))?.content, after: saved.content }
}
