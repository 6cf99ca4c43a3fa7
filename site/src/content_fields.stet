// The fields for an article's title, topic and text, with a preview.
import editing
import editing { Draft }
import text_search
import widgets/combobox { Combobox }
import widgets/tabs
import ../../src/library
import ../../src/state { Content, Topic }
import ./article_text { ArticleText }
import ./layout { Field }

table Mode | label: Str {
  write    | "Write"
  preview  | "Preview"
}

pub view ContentFields(edit draft: Draft<Content>) {
  var mode = Mode.write

  <div class="names">
    <Field label="Title" value={edit @draft.title} required/>
    <TopicField topic={edit @draft.topic}/>
  </div>
  <div>
    <tabs.Tabs
      id="mode"
      aria-label="Mode"
      items={Mode.all}
      selected={@mode}
      on.select={@mode = value}
    >
      view label(choice) { {choice.label} }
    </tabs.Tabs>
    <tabs.Panel id="mode" class="panel">
      // The field is only hidden by the preview, so that it keeps its undo history.
      <div hidden={@mode is :preview}>
        <textarea aria-label="Text" value={edit @draft.body} required></textarea>
        <FormattingHints/>
      </div>
      if @mode is :preview {
        <div class="card preview"><ArticleText body={@draft.body.text()}/></div>
      }
    </tabs.Panel>
  </div>
}

// Suggests the topics that are in use, but takes a new one too.
view TopicField(edit topic: Draft<Topic>) {
  live shelves = Server.library.shelves("")
  live topics = (@shelves else []).map(shelf => shelf.topic)

  <div>
    <label>
      "Topic"
      <Combobox
        aria-label="Topic"
        text={@topic.text()}
        options={@topics.filter(it => text_search.contains(it, @topic.text()))}
        form-part={edit @topic}
        on.input={editing.enter(edit @topic, value)}
        on.pick={editing.enter(edit @topic, value)}
      >
        view row(name) { {name} }
      </Combobox>
    </label>
  </div>
}

const hints: List<Text> = [
  "# Heading", "1. Step", "- Bullet", "> Note", "**bold**", "`code`", "[link](address)",
]

view FormattingHints() {
  <p class="hints muted">
    for hint in hints { <code>{hint}</code> }
  </p>
}
