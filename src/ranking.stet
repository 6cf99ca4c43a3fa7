// The writers' list of which articles most need a rewrite.
import text_search
import server/backend { Staff }
import ./access
import ./feedback { Score, Tally }
import ./state { State }

pub data RankedArticle {
  key id: Text,
  title: Text,
  topic: Text,
  version: Int,
  standing: Size,
  flags: Size,  // how many of its reasons are flagged
  tallies: List<Tally>,
  score: Score,  // for the current version
}

export query articles(staff: Staff, db: State) -> List<RankedArticle> {
  published = access.published_articles(db)
  worst_first(published.map((id, article) => summary(db, staff, id, article.latest)))
}

pub fn summary(db: State, staff: Staff, id: Str, version: Int) -> RankedArticle {
  content = db.version(id, version).content
  heard = access.feedback_on(db, staff, id)
  tallies = heard.tallies()
  RankedArticle {
    id,
    title: content.title,
    topic: content.topic,
    version,
    standing: tallies.sum(tally => tally.standing),
    flags: tallies.count(tally => tally.raised_again > 0),
    tallies,
    score: heard.score(version),
  }
}

fn worst_first(rows: [RankedArticle]) -> List<RankedArticle> {
  claim is_permutation(result, rows)
  claim every i in 1..result.size { result[i - 1].standing >= result[i].standing }

  by_flags = rows.sorted_by(row => (-row.flags, text_search.fold(row.title)))
  by_flags.sorted_by(row => -row.standing)
}
