// An article, as a reader sees it.
import icons { Icon }
import json { Json }
import storage
import widgets/relative_time { RelativeTime }
import ../../src/account
import ../../src/library { ArticlePage }
import ../../src/verdicts
import ./article_text { ArticleText }
import ./layout { BackLink, Shell }
import ./rating { Rating }

data SeenVersions { numbers: List<Int> = [] }

SeenVersions is Json

view ArticleScreen(id: Text) at "/articles/{id}" in Shell {
  live newest = await Server.library.article(id)
  live ballot = await Server.verdicts.ballot(id)
  live me = await Server.account.me()

  // A rewrite doesn't replace the text while it's being read. If it did, someone could follow one
  // version's steps, and give their verdict to the next.
  var shown = @newest

  // Signing in, a reload and Back all start this screen over, with the newest version. So the tab
  // remembers which ones it has shown.
  live seen = storage.slot("seen {id}", SeenVersions {}, area: :tab, shows_notice: false)

  task remember_version {
    version = @shown.version
    @seen.change(it => if not it.numbers.has(version) { it.numbers.push(version) })
  }

  fn show_newest() {
    @shown = @newest
    @seen.set(SeenVersions { numbers: [@newest.version] })
  }

  <title>{@shown.content.title}</title>
  <main class="flow narrow">
    <div class="row">
      <BackLink href="/">"All articles"</BackLink>
      if @me?.is_writer == true {
        <a class="button ghost end" href="/ranking/{id}">"Report"</a>
        <a class="button" href="/ranking/{id}/rewrite"><Icon name={icons.pencil}/>"Rewrite"</a>
      }
    </div>
    if @newest.version > @shown.version {
      <div class="alert primary row" role="status">
        <Icon name={icons.refresh_cw}/>
        <p>"This article was rewritten while you had it open."</p>
        <button class="small end" on.click={show_newest()}>"Show the new version"</button>
      </div>
    }
    <Reading page={@shown}/>
    <Rating
      key={@shown.version}
      page={@shown}
      seen={@seen.value.numbers}
      latest={@newest.version}
      ballot={@ballot}
    />
  </main>
}

view Reading(page: ArticlePage) {
  <article>
    <hgroup>
      <p class="topic">{page.content.topic}</p>
      <h1>{page.content.title}</h1>
      <p class="byline">
        "Version {page.version}, by {page.author}, "
        <RelativeTime at={page.saved_at} is_past={true}/>
      </p>
    </hgroup>
    <ArticleText body={page.content.body}/>
  </article>
}
