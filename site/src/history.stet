// An article's versions, newest first, with what each one changed and a way back to it.
import extra/diff_view
import extra/prose_diff
import widgets/relative_time { RelativeTime }
import ../../src/going_back { Plan }
import ../../src/report { VersionEntry }
import ../../src/state { Content }
import ./cure_results { Outcome, evidence }
import ./figures { ScoreBar }
import ./formatting
import ./go_back_dialog { GoBackDialog }
import ./reason_badge { ReasonBadge }

pub view History(article_id: Text, versions: [VersionEntry], is_archived: Bool) {
  var plan: Plan? = none

  // A second press doesn't replace a confirmation that's being read.
  action ask_to_go_back(number: Int) {
    skip if running

    @plan = await Server.going_back.plan(article_id, number)
  }

  <ol class="history">
    for i, version in versions {
      <Entry
        article_id={article_id}
        version={version}
        can_go_back={i > 0 and not is_archived}
        on.go_back={ask_to_go_back(version.number)}
      />
    }
  </ol>
  if @plan is some(plan) {
    <GoBackDialog article_id={article_id} plan={plan} on.close={@plan = none}/>
  }
}

view Entry(article_id: Text, version: VersionEntry, can_go_back: Bool, on.go_back) {
  var is_open = false

  <li>
    <div class="row">
      <h3 id="version-{version.number}">"Version {version.number}"</h3>
      <small class="muted">
        "{version.author}, "<RelativeTime at={version.saved_at} is_past={true}/>
      </small>
      <span class="row end">
        <small class="muted">"Helped"</small><ScoreBar score={version.score}/>
      </span>
    </div>
    if not version.note.is_blank() { <p class="comment">{version.note}</p> }
    for cure in version.cures {
      <div class="row">
        <ReasonBadge reason={cure.reason}/>
        <Outcome cure={cure}/>
        <small class="muted evidence">"Set {cure.set_aside} aside. {evidence(cure)}"</small>
      </div>
    }
    <div class="row">
      <button class="link" aria-expanded={@is_open} on.click={@is_open = not @is_open}>
        if version.number == 1 { "The first text" } else { "What version {version.number} changed" }
      </button>
      if can_go_back {
        <button
          class="small end go-back"
          aria-describedby="version-{version.number}"
          on.click={on.go_back()}
        >
          "Go back to this version"
        </button>
      }
    </div>
    if @is_open {
      <Changes article_id={article_id} number={version.number}/>
    }
  </li>
}

view Changes(article_id: Text, number: Int) {
  live texts = Server.report.change(article_id, number)

  if @texts is some(texts) {
    <diff_view.Prose
      class="card"
      before={paragraphs(texts.before else texts.after)}
      after={paragraphs(texts.after)}
      whole_text={texts.before is none}
    />
  }
}

fn paragraphs(content: Content) -> List<prose_diff.Paragraph> {
  var found: List<prose_diff.Paragraph> = [
    prose_diff.Paragraph {
      kind: :other("Topic"),
      spans: [prose_diff.Span { text: content.topic }],
    },
    prose_diff.Paragraph { kind: :heading(1), spans: [prose_diff.Span { text: content.title }] },
  ]

  for line in formatting.parse(content.body) {
    spans = line.spans.map(span => prose_diff.Span { text: span.text, marks: marks(span.style) })
    label = if line.kind is :step(number) { some("{number}.") } else { none }
    found.push(prose_diff.Paragraph { kind: paragraph_kind(line.kind), spans, label })
  }

  found
}

table paragraph_kind(kind: formatting.Kind) -> prose_diff.Kind {
  :paragraph => :paragraph
  :heading   => :heading(2)
  :step(_)   => :numbered(1)
  :bullet    => :bullet(1)
  :note      => :quote
}

fn marks(style: formatting.Style) -> List<prose_diff.Mark> {
  match style {
    :plain | :as_typed => []
    :bold => [:bold]
    :code => [:code]
    :link(address) => [:link("{address}")]
  }
}
