// What the writers' figures mean, in terms of the saved rows alone. Only claims use this. It
// mustn't call the code that works the figures out, or one slip would change both.
import server/private_rows { Private }
import ./cures { Rewrite, are_oldest_first }
import ./state { State, Verdict }

pub spec fn is_published(db: State, id: Text) -> Bool {
  db.articles.row(id) is some(article) and not article.is_archived
}

pub spec fn verdict_in(stored: Private<Verdict>) -> Verdict? {
  stored.read(private_rows.read_as(stored.owner))
}

pub spec fn verdicts_on(db: State, id: Text) -> [Verdict] {
  db.verdicts.entries().filter(row => row.0.0 == id).filter_map(row => verdict_in(row.1))
}

// The list has each of the article's versions once, oldest first, with its ticks.
pub spec fn are_rewrites_of(db: State, id: Text, rewrites: [Rewrite]) -> Bool {
  none_is_made_up = every it in rewrites { db.versions.row((id, it.number))?.cures == it.cures }
  none_is_missed = every number: Int {
    db.versions.row((id, number)) is none or any it in rewrites { it.number == number }
  }

  none_is_made_up and none_is_missed and are_oldest_first(rewrites)
}
