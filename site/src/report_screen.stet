// One article's record, for the writers.
import icons { Icon }
import ../../src/report { Report }
import ./cure_results { LatestCures }
import ./figures { Tallies }
import ./layout { BackLink, Shell }

view ReportScreen(id: Text) at "/ranking/{id}" in Shell {
  live overview = await Server.report.overview(id)
  live summary = @overview.summary

  <title>"Report on {@summary.title}"</title>
  <main class="flow">
    <BackLink href="/ranking">"Back to the ranking"</BackLink>
    <header>
      <hgroup>
        <h1>{@summary.title}</h1><p>"{@summary.topic} · Version {@summary.version}"</p>
      </hgroup>
      <a class="button" href="/articles/{id}"><Icon name={icons.book_open}/>"Read"</a>
    </header>
    <Totals overview={@overview}/>
    <section>
      <h2>"Did the cures hold?"</h2>
      <LatestCures results={@overview.versions.flat_map(version => version.cures)}/>
    </section>
  </main>
}

view Totals(overview: Report) {
  live score = overview.summary.score
  live set_aside = overview.versions.sum(version => version.cures.sum(cure => cure.set_aside))

  <dl class="stats">
    <div>
      <dt>"Standing complaints"</dt>
      <dd>"{overview.summary.standing}"</dd>
      <dd><Tallies tallies={overview.summary.tallies}/></dd>
    </div>
    <div><dt>"Set aside by rewrites"</dt><dd>"{@set_aside}"</dd></div>
    <div>
      <dt>"Readers this version helped"</dt><dd>"{@score.helpful} of {@score.verdicts}"</dd>
    </div>
  </dl>
}
