// The published articles, which anyone may search and read.
import text_search
import unicode
import ./state { Content, State }

pub data Listing { key id: Text, title: Text }
pub data Shelf { key topic: Text, articles: List<Listing> = [] }

// Gives the articles that have every word of `search`, by topic and then by title.
export query shelves(db: State, search: Text) -> List<Shelf> by anyone {
  var by_topic = Map<Text, Shelf>()
  for row in db.versions.all() {
    content = row.value().content
    if not matches(content, search) { continue }
    edit shelf =
      by_topic.get_or_insert(unicode.lower(content.topic), Shelf { topic: content.topic })
    shelf.articles.push(Listing { id: row.key().0, title: content.title })
  }

  var found = by_topic.values().sorted_by(shelf => text_search.fold(shelf.topic))
  for edit shelf in found {
    shelf.articles.sort_by(listing => text_search.fold(listing.title))
  }

  found
}

// Anyone can search, so the work that one search can ask for is limited.
const max_search_bytes = 200

fn matches(content: Content, search: Str) -> Bool {
  if search.is_blank() { return true }
  text = text_search.fold("{content.title} {content.topic} {content.body}")
  wanted = text_search.fold(search.first_bytes(max_search_bytes))
  wanted.words().all(word => text.contains(word))
}
