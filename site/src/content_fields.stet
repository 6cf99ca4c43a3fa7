// The fields for an article's title, topic and text, with a preview.
import editing { Draft }
import widgets/tabs
import ../../src/library
import ../../src/state { Content }
import ./article_text { ArticleText }
import ./layout { Field }

table Mode | label: Str {
  write    | "Write"
  preview  | "Preview"
}

pub view ContentFields(edit draft: Draft<Content>) {
  live shelves = Server.library.shelves("")
  var mode = Mode.write

  <div class="names">
    <Field label="Title" value={edit @draft.title} required/>
    <Field label="Topic" value={edit @draft.topic} list="topics" required/>
  </div>
  <datalist id="topics">
    for shelf in @shelves else [] { <option value={shelf.topic}></option> }
  </datalist>
  <div>
    <tabs.Tabs
      id="mode"
      aria-label="Mode"
      items={Mode.all}
      selected={@mode}
      on.select={@mode = value}
    >
      view label(choice) { {choice.label} }
    </tabs.Tabs>
    <tabs.Panel id="mode" class="panel">
      // The field is only hidden by the preview, so that it keeps its undo history.
      <div hidden={@mode is :preview}>
        <textarea aria-label="Text" value={edit @draft.body} required></textarea>
        <FormattingHints/>
      </div>
      if @mode is :preview {
        <div class="card preview"><ArticleText body={@draft.body.text()}/></div>
      }
    </tabs.Panel>
  </div>
}

const hints: List<Text> = [
  "# Heading", "1. Step", "- Bullet", "> Note", "**bold**", "`code`", "[link](address)",
]

view FormattingHints() {
  <p class="hints muted">
    for hint in hints { <code>{hint}</code> }
  </p>
}
