// Taking an article out of the library, and putting it back. Its verdicts stay as they are.
import calls { Seen }
import server/backend { Staff }
import ./access
import ./library { Listing }
import ./state { State }

// An article as a writer saw it, so that they can't archive a colleague's rewrite unread.
pub data Edition { key id: Text, version: Int, is_archived: Bool }

export mutation set_archived(staff: Staff, edit db: State, seen: Seen<Edition>, is_archived: Bool) {
  id = seen.value.id
  var article = access.article_for_writer(db, staff, id)
  seen.check_unchanged(Edition { id, version: article.latest, is_archived: article.is_archived })
  article.is_archived = is_archived
  db.articles.put(id, article)
}

export query list(staff: Staff, db: State) -> List<Listing> {
  archived = access.archived_articles(db, staff)
  archived.map((id, article) => Listing { id, title: db.version(id, article.latest).content.title })
}
