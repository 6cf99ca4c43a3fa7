// The first screen, where anyone can look for an article.
import icons { Icon }
import ../../src/library { Shelf }
import ./layout { Shell }

view LibraryScreen(edit search: Text = "") at "/" in Shell {
  live shelves = await Server.library.shelves(@search)

  <main class="flow">
    <div class="hero">
      <h1>"How can we help?"</h1>
      <p>"Short answers, which get better each time you tell us that one didn't work."</p>
      <input
        type="search"
        aria-label="Search the articles"
        placeholder="Search the articles"
        value={edit @search}
      />
    </div>
    if not @shelves.is_empty() {
      <div class="shelves">
        for shelf in @shelves { <ShelfCard shelf={shelf}/> }
      </div>
    } else if @search.is_blank() {
      <p class="empty">"No articles have been published yet."</p>
    } else {
      <p class="empty">"No article has all of those words. Try fewer."</p>
    }
  </main>
}

view ShelfCard(shelf: Shelf) {
  <div class="card shelf">
    <h2>{shelf.topic}</h2>
    <ul>
      for article in shelf.articles {
        <li><a href="/articles/{article.id}"><Icon name={icons.file_text}/>{article.title}</a></li>
      }
    </ul>
  </div>
}
