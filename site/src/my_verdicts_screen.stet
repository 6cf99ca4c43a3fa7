// A reader's verdicts, and what the writers have done about them.
import calls
import tab
import widgets/dialog
import widgets/relative_time { RelativeTime }
import ../../src/own_conversations
import ../../src/verdicts { OwnVerdict, Said }
import ./complaint_parts { QuotedComment, Withdrawn, grounds_for_reader }
import ./layout { BackLink, Shell }
import ./reason_badge { AnswerBadge }
import ./transcript { MessageForm, Messages }

view MyVerdictsScreen() at "/verdicts" in Shell {
  live given = await Server.verdicts.mine()

  <title>"Your verdicts"</title>
  <main class="flow narrow">
    <header>
      <hgroup>
        <h1>"Your verdicts"</h1>
        <p>"What you said, and what came of it. Only you can see this list."</p>
      </hgroup>
    </header>
    if @given.is_empty() {
      <p class="empty">"You haven't rated anything yet. The question is under each article."</p>
    }
    <ul class="list">
      for verdict in @given key (verdict.article_id, verdict.version) {
        <VerdictRow verdict={verdict}>
          if verdict.has_conversation {
            <a
              class="button"
              class.primary={verdict.has_unopened}
              href="/verdicts/{verdict.article_id}/{verdict.version}"
            >
              if verdict.has_unopened { "New message" } else { "Conversation" }
            </a>
          }
        </VerdictRow>
      }
    </ul>
  </main>
}

view OwnConversationScreen(id: Text, version: Int) at "/verdicts/{id}/{version}" in Shell {
  live thread = await Server.own_conversations.thread(id, version)

  task mark_opened {
    run while tab.visible and @thread.verdict.has_unopened
    restart on @thread.transcript.messages.size

    await Server.own_conversations.mark_opened(id, version, @thread.transcript.messages.size)
  }

  <title>"Your conversation about {@thread.verdict.title}"</title>
  <main class="flow narrow">
    <BackLink href="/verdicts">"Back to your verdicts"</BackLink>
    <header><h1>"Your conversation with the writers"</h1></header>
    <section class="now">
      <h2>"Your verdict now"</h2>
      <ul class="list"><VerdictRow verdict={@thread.verdict}/></ul>
    </section>
    <Messages transcript={@thread.transcript} grounds_now={grounds_for_reader(@thread.verdict)}/>
    <MessageForm
      is_archived={@thread.verdict.is_archived}
      is_full={@thread.transcript.is_full}
      hint="It will bear “The reader”. Writers see what you say and when, but not your name."
      on.send={await Server.own_conversations.reply(id, version, value)}
    />
  </main>
}

view VerdictRow(verdict: OwnVerdict, children: view() = view() {}) {
  <li>
    <div class="details">
      if verdict.is_archived {
        <p class="title">"{verdict.title} (archived)"</p>
      } else {
        <a class="title" href="/articles/{verdict.article_id}">{verdict.title}</a>
      }
      <small>
        "Version {verdict.version}, rated "<RelativeTime at={verdict.given_at} is_past={true}/>
      </small>
      <QuotedComment comment={verdict.comment}/>
      <div class="row">
        <AnswerBadge answer={verdict.answer}/>
        if verdict.is_withdrawn {
          <Withdrawn/>
        } else if verdict.set_aside_by is some(cure) {
          <span class="status primary">"Version {cure} was meant to cure this"</span>
        } else if verdict.answer != :helpful {
          <span class="status warning">"Still standing"</span>
        }
      </div>
    </div>
    <div class="row actions">
      children()
      if verdict.awaits_verdict {
        <a class="button" href="/articles/{verdict.article_id}">"Did it work?"</a>
      }
      if verdict.can_withdraw { <WithdrawButton verdict={verdict}/> }
    </div>
  </li>
}

view WithdrawButton(verdict: OwnVerdict) {
  live decision = calls.deciding_on(Said {
    article_id: verdict.article_id,
    version: verdict.version,
    answer: verdict.answer,
    comment: verdict.comment,
  })

  fn ask_to_withdraw() {
    detail = "It will no longer stand, though writers can still read it. If version {verdict.version} has been replaced, you can't give it again."
    if await dialog.confirm("Withdraw this complaint?", detail: detail, accept: "Withdraw it") {
      await Server.verdicts.withdraw(@decision.seen)
    }
  }

  <button
    class="ghost"
    aria-label="Withdraw your complaint about {verdict.title}, version {verdict.version}"
    on.click={await ask_to_withdraw()}
  >
    "Withdraw"
  </button>
}
