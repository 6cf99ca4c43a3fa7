// The writers' first screen: the cures that have failed, and the articles from worst to best.
import fields
import icons { Icon }
import extra/data_table { DataTable }
import widgets/relative_time { RelativeTime }
import ../../src/archive
import ../../src/conversations { Waiting }
import ../../src/feedback { Tally }
import ../../src/library { Listing }
import ../../src/ranking { RankedArticle }
import ./complaint_parts { complaint_address }
import ./figures { ScoreBar, Tallies }
import ./layout { Shell }

view RankingScreen() at "/ranking" in Shell {
  live articles = await Server.ranking.articles()
  live archived = await Server.archive.list()
  live waiting = await Server.conversations.waiting()
  live flags = @articles.sum(article => article.flags)

  <title>"Ranking"</title>
  <main class="flow">
    <header>
      <hgroup>
        <h1>"What needs a rewrite"</h1>
        <p>
          "A complaint stands until a later rewrite ticks its reason, or its reader withdraws it."
        </p>
      </hgroup>
      <a class="button primary" href="/ranking/new"><Icon name={icons.plus}/>"New article"</a>
    </header>
    <dl class="stats">
      <div><dt>"Standing complaints"</dt><dd>"{@articles.sum(it => it.standing)}"</dd></div>
      <div><dt>"Failed cures"</dt><dd class.danger={@flags > 0}>"{@flags}"</dd></div>
      <div>
        <dt>"Articles in the clear"</dt>
        <dd>"{@articles.count(it => it.health is :clear)} of {@articles.size}"</dd>
      </div>
    </dl>
    if @flags > 0 {
      <section>
        <h2>"Raised again after a cure"</h2>
        <ul class="flags">
          for article in @articles {
            for tally in article.tallies if tally.raised_again > 0 {
              <Flag article={article} tally={tally}/>
            }
          }
        </ul>
      </section>
    }
    if not @waiting.is_empty() { <WaitingList conversations={@waiting}/> }
    <section>
      <h2>"Articles by standing complaints"</h2><RankingTable articles={@articles}/>
    </section>
    if not @archived.is_empty() { <Archived articles={@archived}/> }
  </main>
}

view Flag(article: RankedArticle, tally: Tally) {
  <li>
    <a href="/ranking/{article.id}">
      <Icon name={icons.flag}/>
      <b>{article.title}</b>
      <span>
        "“{tally.reason.label}” is back, in {tally.raised_again.with_noun("verdict", "verdicts")}"
      </span>
    </a>
  </li>
}

view WaitingList(conversations: [Waiting]) {
  <section>
    <h2>"Readers who have answered"</h2>
    <ul class="list waiting">
      for it in conversations key (it.id, it.version, it.number) {
        <li>
          <div>
            <a href={complaint_address(it.id, it.version, it.number)}>{it.title}</a>
            <small>"The reader, "<RelativeTime at={it.sent_at} is_past={true}/></small>
            <q class="comment">{it.text}</q>
          </div>
        </li>
      }
    </ul>
  </section>
}

view Archived(articles: [Listing]) {
  <section>
    <h2>"Archived"</h2>
    <ul class="list">
      for article in articles {
        <li><a href="/ranking/{article.id}">{article.title}</a></li>
      }
    </ul>
  </section>
}

// `rank` stays with its article when the table is searched, or sorted some other way.
data Row { rank: Int, article: RankedArticle }

Row is fields.Fields

view RankingTable(articles: [RankedArticle]) {
  live rows = List.filled_by(articles.size, i => Row { rank: i + 1, article: articles[i] })
  live columns = [
    data_table.column("rank", "Rank", width: 80, cell_class: "wide-only", searchable: false),
    data_table.column("article.title", "Article", cell_class: "wrap card-top"),
    data_table.column("article.topic", "Topic", filter: true, cell_class: "wide-only"),
    data_table.column("article.standing", "Standing", searchable: false),
    data_table.column("reasons", "Reasons", cell_class: "wrap", has_data: false),
    data_table.column("score", "This version helped", has_data: false),
  ]
  live table = data_table.table(@rows, row => row.article.id, @columns, default_sort: "rank")

  <DataTable table={@table} label="Articles" empty="No articles have been published yet.">
    view cell(row, field) {
      match field {
        "article.title" => <a class="row-link" href="/ranking/{row.article.id}">
          {row.article.title}
        </a>
        "reasons" => <Tallies article={row.article}/>
        "score" => <ScoreBar score={row.article.score}/>
        else => "{@table.cell_text(row, field)}"
      }
    }
  </DataTable>
}
