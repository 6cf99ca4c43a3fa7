// Asks a writer to confirm going back to an earlier version.
import widgets/dialog
import widgets/toasts
import ../../src/going_back { Plan }

// This sends the plan that it shows, however the report changes behind it. dialog.confirm won't do,
// since it drops its question if archiving takes away the button that asked.
pub view GoBackDialog(article_id: Text, plan: Plan, on.close) {
  fn go_back() {
    ticks = plan.ticks.map(it => it.reason)
    await Server.going_back.confirm(article_id, plan.version, plan.latest, ticks)
    toasts.show("Version {plan.latest + 1} is published.", kind: :success)
    on.close()
  }

  <dialog.AlertDialog
    aria-labelledby="go-back-title"
    aria-describedby="go-back-detail"
    on.close={on.close()}
  >
    <form on.submit={await go_back()}>
      <h2 id="go-back-title">"Go back to version {plan.version}?"</h2>
      <div id="go-back-detail" class="stack">
        <p>
          "Its title, topic and text will be published as version {plan.latest + 1}, in your name."
        </p>
        if plan.has_same_words {
          <p>"That changes only spacing or the topic, so there are no reasons to tick."</p>
        } else if plan.ticks.is_empty() {
          <p>"There are no reasons to tick, so no complaint will be set aside."</p>
        } else {
          <p>"It will tick these reasons, and set their complaints aside:"</p>
          <ul>
            for tick in plan.ticks { <li>"{tick.reason.label}: {tick.standing} standing"</li> }
          </ul>
        }
      </div>
      <footer>
        <button type="button" on.click={on.close()}>"Cancel"</button>
        <button class="primary">"Go back"</button>
      </footer>
    </form>
  </dialog.AlertDialog>
}
