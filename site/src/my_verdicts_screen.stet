// A reader's verdicts, and what the writers have done about them.
import widgets/relative_time { RelativeTime }
import ../../src/verdicts { OwnVerdict }
import ./layout { Shell }
import ./reason_badge { AnswerBadge }

view MyVerdictsScreen() at "/verdicts" in Shell {
  live given = await Server.verdicts.mine()

  <title>"Your verdicts"</title>
  <main class="flow narrow">
    <header>
      <hgroup>
        <h1>"Your verdicts"</h1>
        <p>"What you said, and what came of it. Only you can see this list."</p>
      </hgroup>
    </header>
    if @given.is_empty() {
      <p class="empty">"You haven't rated anything yet. The question is under each article."</p>
    }
    <ul class="list">
      for verdict in @given key (verdict.article_id, verdict.version) {
        <VerdictRow verdict={verdict}/>
      }
    </ul>
  </main>
}

view VerdictRow(verdict: OwnVerdict) {
  <li>
    <div class="details">
      if verdict.is_archived {
        <p class="title">"{verdict.title} (archived)"</p>
      } else {
        <a class="title" href="/articles/{verdict.article_id}">{verdict.title}</a>
      }
      <small>
        "Version {verdict.version}, rated "<RelativeTime at={verdict.given_at} is_past={true}/>
      </small>
      if not verdict.comment.is_blank() { <q class="comment">{verdict.comment}</q> }
      <div class="row">
        <AnswerBadge answer={verdict.answer}/>
        if verdict.set_aside_by is some(cure) {
          <span class="status primary">"Version {cure} was meant to cure this"</span>
        } else if verdict.answer != :helpful {
          <span class="status warning">"Still standing"</span>
        }
      </div>
    </div>
    if verdict.awaits_verdict {
      <a class="button" href="/articles/{verdict.article_id}">"Did it work?"</a>
    }
  </li>
}
