// One of a reader's own verdicts, with what came of it and what they can still do about it.
import calls
import widgets/dialog
import widgets/relative_time { RelativeTime }
import ../../src/verdicts { OwnVerdict, Said }
import ./complaint_parts { QuotedComment, Withdrawn }
import ./reason_badge { AnswerBadge }

// This goes in a <ul class="list">. `children` are any more buttons.
pub view VerdictRow(verdict: OwnVerdict, children: view() = view() {}) {
  <li>
    <div class="details">
      if verdict.is_archived {
        <p class="title">"{verdict.title} (archived)"</p>
      } else {
        <a class="title" href="/articles/{verdict.article_id}">{verdict.title}</a>
      }
      <small>
        "Version {verdict.version}, rated "<RelativeTime at={verdict.given_at} is_past={true}/>
      </small>
      <QuotedComment comment={verdict.comment}/>
      <div class="row">
        <AnswerBadge answer={verdict.answer}/>
        if verdict.is_withdrawn {
          <Withdrawn/>
        } else if verdict.set_aside_by is some(cure) {
          <span class="status primary">"Version {cure} was meant to cure this"</span>
        } else if verdict.answer != :helpful {
          <span class="status warning">"Still standing"</span>
        }
      </div>
    </div>
    <div class="row actions">
      children()
      if verdict.awaits_verdict {
        <a class="button" href="/articles/{verdict.article_id}">"Did it work?"</a>
      }
      if verdict.can_withdraw { <WithdrawButton verdict={verdict}/> }
    </div>
  </li>
}

view WithdrawButton(verdict: OwnVerdict) {
  live decision = calls.deciding_on(Said {
    article_id: verdict.article_id,
    version: verdict.version,
    answer: verdict.answer,
    comment: verdict.comment,
  })

  fn ask_to_withdraw() {
    detail = "It will no longer stand, though writers can still read it. If version {verdict.version} has been replaced, you can't give it again."
    if await dialog.confirm("Withdraw this complaint?", detail: detail, accept: "Withdraw it") {
      await Server.verdicts.withdraw(@decision.seen)
    }
  }

  <button
    class="ghost"
    aria-label="Withdraw your complaint about {verdict.title}, version {verdict.version}"
    on.click={await ask_to_withdraw()}
  >
    "Withdraw"
  </button>
}
