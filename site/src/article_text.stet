// Draws an article's text, for a reader or in the editor's preview.
import ./formatting { Line, Span }

pub view ArticleText(body: Str) {
  <div class="article-text">
    for i, lines in formatting.blocks(body) key i { <Block lines={lines}/> }
  </div>
}

view Block(lines: [Line]) {
  first = lines.first() else return

  match first.kind {
    :paragraph => <p><Spans spans={first.spans}/></p>
    :heading => <h2><Spans spans={first.spans}/></h2>
    :note => <p class="note"><Spans spans={first.spans}/></p>
    :step(number) => {
      last_number = Int(number) + lines.size - 1
      <ol start={number} style.--digits={"{last_number}".size}><Items lines={lines}/></ol>
    }
    :bullet => <ul><Items lines={lines}/></ul>
  }
}

view Items(lines: [Line]) {
  for i, line in lines key i { <li><Spans spans={line.spans}/></li> }
}

view Spans(spans: [Span]) {
  for i, span in spans key i {
    match span.style {
      :plain => "{span.text}"
      :bold => <strong>{span.text}</strong>
      :code => <code>{span.text}</code>
      :link(address) => <a href={address}>{span.text}</a>
      :as_typed => <span class="as-typed">{span.text}</span>
    }
  }
}
