// A reader's verdicts, and what the writers have done about them.
import calls
import widgets/dialog
import widgets/relative_time { RelativeTime }
import ../../src/verdicts { OwnVerdict, Said }
import ./layout { Shell }
import ./reason_badge { AnswerBadge }

view MyVerdictsScreen() at "/verdicts" in Shell {
  live given = await Server.verdicts.mine()

  <title>"Your verdicts"</title>
  <main class="flow narrow">
    <header>
      <hgroup>
        <h1>"Your verdicts"</h1>
        <p>"What you said, and what came of it. Only you can see this list."</p>
      </hgroup>
    </header>
    if @given.is_empty() {
      <p class="empty">"You haven't rated anything yet. The question is under each article."</p>
    }
    <ul class="list">
      for verdict in @given key (verdict.article_id, verdict.version) {
        <VerdictRow verdict={verdict}/>
      }
    </ul>
  </main>
}

view VerdictRow(verdict: OwnVerdict) {
  <li>
    <div class="details">
      if verdict.is_archived {
        <p class="title">"{verdict.title} (archived)"</p>
      } else {
        <a class="title" href="/articles/{verdict.article_id}">{verdict.title}</a>
      }
      <small>
        "Version {verdict.version}, rated "<RelativeTime at={verdict.given_at} is_past={true}/>
      </small>
      if not verdict.comment.is_blank() { <q class="comment">{verdict.comment}</q> }
      <div class="row">
        <AnswerBadge answer={verdict.answer}/>
        if verdict.is_withdrawn {
          <span class="status muted">"Withdrawn"</span>
        } else if verdict.set_aside_by is some(cure) {
          <span class="status primary">"Version {cure} was meant to cure this"</span>
        } else if verdict.answer != :helpful {
          <span class="status warning">"Still standing"</span>
        }
      </div>
    </div>
    if verdict.awaits_verdict {
      <a class="button" href="/articles/{verdict.article_id}">"Did it work?"</a>
    }
    if verdict.can_withdraw { <WithdrawButton verdict={verdict}/> }
  </li>
}

view WithdrawButton(verdict: OwnVerdict) {
  live decision = calls.deciding_on(Said {
    article_id: verdict.article_id,
    version: verdict.version,
    answer: verdict.answer,
    comment: verdict.comment,
  })

  fn ask_to_withdraw() {
    detail = "It will no longer stand, though writers can still read it. If version {verdict.version} has been replaced, you can't give it again."
    if await dialog.confirm("Withdraw this complaint?", detail: detail, accept: "Withdraw it") {
      await Server.verdicts.withdraw(@decision.seen)
    }
  }

  <button
    class="ghost"
    aria-label="Withdraw your complaint about {verdict.title}, version {verdict.version}"
    on.click={await ask_to_withdraw()}
  >
    "Withdraw"
  </button>
}
