// A reader's verdicts, and what the writers have done about them.
import ../../src/verdicts
import ./layout { Shell }
import ./verdict_row { VerdictRow }

view MyVerdictsScreen() at "/verdicts" in Shell {
  live given = await Server.verdicts.mine()

  <title>"Your verdicts"</title>
  <main class="flow narrow">
    <header>
      <hgroup>
        <h1>"Your verdicts"</h1>
        <p>"What you said, and what came of it. Only you can see this list."</p>
      </hgroup>
    </header>
    if @given.is_empty() {
      <p class="empty">"You haven't rated anything yet. The question is under each article."</p>
    }
    <ul class="list">
      for verdict in @given key (verdict.article_id, verdict.version) {
        <VerdictRow verdict={verdict}>
          if verdict.has_conversation {
            <a
              class="button"
              class.primary={verdict.has_unopened}
              href="/verdicts/{verdict.article_id}/{verdict.version}"
            >
              if verdict.has_unopened { "New message" } else { "Conversation" }
            </a>
          }
        </VerdictRow>
      }
    </ul>
  </main>
}
