// Where a writer publishes an article, or rewrites one with its complaints beside it.
import drafts
import editing { Draft }
import router
import widgets/toasts
import ../../share/reasons { Reason }
import ../../src/state { Content }
import ../../src/writing { Grievance, Revision }
import ./content_fields { ContentFields }
import ./layout { Field, Shell }

view NewArticleScreen() at "/ranking/new" in Shell {
  live name = await Server.writing.byline()
  var draft = Draft<Content>.blank()

  <title>"New article"</title>
  <main class="flow narrow">
    <header>
      <hgroup>
        <h1>"New article"</h1><p>"Anyone will be able to read it, under the name {@name}."</p>
      </hgroup>
    </header>
    // A form that edits needs a key for its record. A new article has no id, so a constant will do.
    <form
      edits={edit @draft}
      key={1}
      on.submit={
        id = await Server.writing.publish(form)
        toasts.show("Your article is published.", kind: :success)
        router.push("/articles/{id}")
      }
    >
      <ContentFields draft={edit @draft}/>
      <drafts.Autosave name="new article"/>
      <footer>
        <button class="primary">"Publish"</button>
        <button
          type="button"
          on.click={
            form.reset()
            router.push("/ranking")
          }
        >
          "Cancel"
        </button>
      </footer>
    </form>
  </main>
}

view RewriteScreen(id: Text) at "/ranking/{id}/rewrite" in Shell {
  live brief = await Server.writing.brief(id)
  var draft = Draft.of(Revision { content: @brief.content })

  <title>"Rewrite {@brief.content.title}"</title>
  <main class="flow">
    <header>
      <hgroup>
        <h1>"Rewrite “{@brief.content.title}”"</h1>
        <p>
          "This will be version {@brief.version + 1}, and every reader gets a fresh verdict on it."
        </p>
      </hgroup>
    </header>
    <form
      class="rewrite"
      edits={edit @draft}
      key={id}
      on.submit={
        await Server.writing.rewrite(id, form)
        toasts.show("Your rewrite is published.", kind: :success)
        router.push("/ranking/{id}")
      }
    >
      <div class="stack">
        <ContentFields draft={edit @draft.content}/>
        <Field
          label="What changed? (optional, for writers only)"
          value={edit @draft.note}
          autocomplete="off"
        />
        <drafts.Autosave name="rewrite"/>
      </div>
      <fieldset>
        <legend>"What should this rewrite cure?"</legend>
        <p class="muted">
          "The complaints that you tick are set aside, and the rest carry forward. If a reader raises one again, it's flagged."
        </p>
        for grievance in @brief.grievances {
          <CureBox id={id} grievance={grievance} cures={edit @draft.cures}/>
        }
      </fieldset>
      <footer>
        <button class="primary">"Publish the rewrite"</button>
        <button
          type="button"
          on.click={
            form.reset()
            router.push("/ranking/{id}")
          }
        >
          "Cancel"
        </button>
      </footer>
    </form>
  </main>
}

view CureBox(id: Text, grievance: Grievance, edit cures: Draft<List<Reason>>) {
  live reason = grievance.reason
  var shows_all = false

  <label class="choice cure">
    <input type="checkbox" checked={edit @cures} value={@reason.name} aria-label={@reason.label}/>
    <span>
      <span class="row">
        <b>{@reason.label}</b>
        if grievance.is_flagged { <span class="badge danger">"Raised again"</span> }
        <small class="end count">"{grievance.standing} standing"</small>
      </span>
      if not @shows_all { <Comments comments={grievance.comments}/> }
    </span>
  </label>

  // These are outside the label, so that reading them can't tick the box.
  if @shows_all { <AllComments id={id} reason={@reason}/> }
  if @shows_all or grievance.comment_count > grievance.comments.size {
    <button
      type="button"
      class="link more"
      aria-expanded={@shows_all}
      on.click={@shows_all = not @shows_all}
    >
      if @shows_all { "Show fewer" } else { "Read all {grievance.comment_count} comments" }
    </button>
  }
}

view AllComments(id: Text, reason: Reason) {
  live comments = Server.writing.all_comments(id, reason)

  <div class="all-comments" role="group" aria-label="Comments for “{reason.label}”" tabindex="0">
    if @comments is some(comments) { <Comments comments={comments}/> }
  </div>
}

view Comments(comments: [Text]) {
  for i, comment in comments key i { <q class="comment">{comment}</q> }
}
