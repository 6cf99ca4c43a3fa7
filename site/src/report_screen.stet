// One article's record, for the writers.
import calls
import icons { Icon }
import extra/data_table { Query }
import widgets/dialog
import widgets/tabs
import ../../src/archive { Edition }
import ../../src/complaints
import ../../src/report { Report }
import ./complaints_table { ComplaintsTable }
import ./conversations_table { ConversationsTable }
import ./cure_results { LatestCures }
import ./figures { Tallies }
import ./history { History }
import ./layout { BackLink, Shell }

table Tab       | label: Str {
  complaints    | "Complaints"
  conversations | "Conversations"
  versions      | "Versions"
}

view ReportScreen(
  id: Text,
  edit tab: Tab = :complaints,
  edit search: Text = "",
  edit filter: Text = "",
  edit sort: Text = "",
  edit page: Int = 1,
  edit page_size: Int = 25,
) at "/ranking/{id}" in Shell {
  live overview = await Server.report.overview(id)
  live found =
    await Server.complaints.list(id, query_of(@search, @filter, @sort, @page, @page_size))
  live summary = @overview.summary

  <title>"Report on {@summary.title}"</title>
  <main class="flow">
    <BackLink href="/ranking">"Back to the ranking"</BackLink>
    <header>
      <hgroup>
        <h1>{@summary.title}</h1><p>"{@summary.topic} · Version {@summary.version}"</p>
      </hgroup>
      <Actions
        edition={Edition { id, version: @summary.version, is_archived: @overview.is_archived }}
      />
    </header>
    if @overview.is_archived {
      <p class="alert warning">"This article is archived, so readers can't see it."</p>
    }
    <Totals overview={@overview}/>
    <section>
      <h2>"Did the cures hold?"</h2>
      <LatestCures results={@overview.versions.flat_map(version => version.cures)}/>
    </section>
    <tabs.Tabs
      id="record"
      aria-label="Record"
      items={Tab.all}
      selected={@tab}
      on.select={@tab = value}
    >
      view label(choice) { {choice.label} }
    </tabs.Tabs>
    <tabs.Panel id="record">
      if @tab is :versions {
        <History article_id={id} versions={@overview.versions} is_archived={@overview.is_archived}/>
      } else if @tab is :conversations {
        <ConversationsTable id={id}/>
      } else {
        <ComplaintsTable
          id={id}
          found={@found}
          query={query_of(@search, @filter, @sort, @page, @page_size)}
          on.query={(@search, @filter, @sort, @page, @page_size) = value.parts()}
        />
      }
    </tabs.Panel>
  </main>
}

// The table's state is kept in the address, a part at a time. This can't be a live value, since an
// awaited query may use only its screen's parameters.
fn query_of(search: Text, filter: Text, sort: Text, page: Int, page_size: Int) -> Query {
  Query { search, filter, sort, page, page_size }
}

view Actions(edition: Edition) {
  live decision = calls.deciding_on(edition)

  fn ask_to_archive() {
    detail = "Readers won't be able to see it. Its verdicts are kept, and you can restore it."
    if await dialog.confirm("Archive this article?", detail: detail, accept: "Archive it") {
      await Server.archive.set_archived(@decision.seen, true)
    }
  }

  if edition.is_archived {
    <button class="primary" on.click={await Server.archive.set_archived(@decision.seen, false)}>
      "Restore"
    </button>
  } else {
    <button class="ghost" on.click={await ask_to_archive()}>
      <Icon name={icons.archive}/>"Archive"
    </button>
    <a class="button" href="/articles/{edition.id}"><Icon name={icons.book_open}/>"Read"</a>
    <a class="button primary" href="/ranking/{edition.id}/rewrite">
      <Icon name={icons.pencil}/>"Rewrite"
    </a>
  }
}

view Totals(overview: Report) {
  live score = overview.summary.score
  live set_aside = overview.versions.sum(version => version.cures.sum(cure => cure.set_aside))

  <dl class="stats">
    <div>
      <dt>"Standing complaints"</dt>
      <dd>"{overview.summary.standing}"</dd>
      <dd><Tallies article={overview.summary}/></dd>
    </div>
    <div><dt>"Set aside by rewrites"</dt><dd>"{@set_aside}"</dd></div>
    <div>
      <dt>"Readers this version helped"</dt><dd>"{@score.helpful} of {@score.verdicts}"</dd>
    </div>
  </dl>
}
