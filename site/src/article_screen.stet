// An article, as a reader sees it.
import icons { Icon }
import widgets/relative_time { RelativeTime }
import ../../src/account
import ../../src/library { ArticlePage }
import ../../src/verdicts
import ./article_text { ArticleText }
import ./layout { BackLink, Shell }
import ./rating { Rating }

view ArticleScreen(id: Text) at "/articles/{id}" in Shell {
  live newest = await Server.library.article(id)
  live ballot = await Server.verdicts.ballot(id)
  live me = await Server.account.me()

  // A rewrite doesn't replace the text while it's being read. If it did, someone could follow one
  // version's steps, and give their verdict to the next.
  var shown = @newest

  <title>{@shown.content.title}</title>
  <main class="flow narrow">
    <div class="row">
      <BackLink href="/">"All articles"</BackLink>
      if @me?.is_writer == true {
        <a class="button ghost end" href="/ranking/{id}">"Report"</a>
        <a class="button" href="/ranking/{id}/rewrite"><Icon name={icons.pencil}/>"Rewrite"</a>
      }
    </div>
    if @newest.version > @shown.version {
      <div class="alert primary row" role="status">
        <Icon name={icons.refresh_cw}/>
        <p>"This article was rewritten while you had it open."</p>
        <button class="small end" on.click={@shown = @newest}>"Show the new version"</button>
      </div>
    }
    <Reading page={@shown}/>
    <Rating
      key={@shown.version}
      page={@shown}
      is_current={@shown.version == @newest.version}
      ballot={@ballot}
    />
  </main>
}

view Reading(page: ArticlePage) {
  <article>
    <hgroup>
      <p class="topic">{page.content.topic}</p>
      <h1>{page.content.title}</h1>
      <p class="byline">
        "Version {page.version}, by {page.author}, "
        <RelativeTime at={page.saved_at} is_past={true}/>
      </p>
    </hgroup>
    <ArticleText body={page.content.body}/>
  </article>
}
