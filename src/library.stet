// The published articles, which anyone may search and read.
import text_search
import unicode
import ./access
import ./account
import ./state { Content, State, Version }

pub data Listing { key id: Text, title: Text }
pub data Shelf { key topic: Text, articles: List<Listing> = [] }

// An article's current version, as a reader sees it.
pub data ArticlePage { id: Text, version: Int, content: Content, author: Text, saved_at: Moment }

export query article(db: State, id: Text) -> ArticlePage by anyone {
  version = access.published_article(db, id).latest
  Version { content, author_id, saved_at, .. } = db.version(id, version)
  ArticlePage { id, version, content, author: account.name_of(db, author_id), saved_at }
}

// Gives the articles that have every word of `search`, by topic and then by title.
export query shelves(db: State, search: Text) -> List<Shelf> by anyone {
  var by_topic = Map<Text, Shelf>()
  for id, saved in access.published_articles(db) {
    content = db.version(id, saved.latest).content
    if not matches(content, search) { continue }
    edit shelf =
      by_topic.get_or_insert(unicode.name_key(content.topic), Shelf { topic: content.topic })
    shelf.articles.push(Listing { id, title: content.title })
  }

  var found = by_topic.values().sorted_by(shelf => text_search.fold(shelf.topic))
  for edit shelf in found {
    shelf.articles.sort_by(listing => text_search.fold(listing.title))
  }

  found
}

// Anyone can search, so the work that one search can ask for is limited.
const max_search_bytes = 200

// These are ignored at each end of a word that's searched for. Folding makes curly quotes straight.
const punctuation = ascii_set(`.,;:!?()'"`)

fn matches(content: Content, search: Str) -> Bool {
  if search.is_blank() { return true }
  text = text_search.fold("{content.title} {content.topic} {content.body}")
  wanted = text_search.fold(search.first_bytes(max_search_bytes))
  wanted.words().all(word => text.contains(word.trim_chars(punctuation)))
}
