// A verdict and its conversation, for the reader who gave it.
import tab
import ../../src/own_conversations
import ./complaint_parts { grounds_for_reader }
import ./layout { BackLink, Shell }
import ./transcript { MessageForm, Messages }
import ./verdict_row { VerdictRow }

view OwnConversationScreen(id: Text, version: Int) at "/verdicts/{id}/{version}" in Shell {
  live thread = await Server.own_conversations.thread(id, version)

  task mark_opened {
    run while tab.visible and @thread.verdict.has_unopened
    restart on @thread.transcript.messages.size

    await Server.own_conversations.mark_opened(id, version, @thread.transcript.messages.size)
  }

  <title>"Your conversation about {@thread.verdict.title}"</title>
  <main class="flow narrow">
    <BackLink href="/verdicts">"Back to your verdicts"</BackLink>
    <header><h1>"Your conversation with the writers"</h1></header>
    <section class="now">
      <h2>"Your verdict now"</h2>
      <ul class="list"><VerdictRow verdict={@thread.verdict}/></ul>
    </section>
    <Messages transcript={@thread.transcript} grounds_now={grounds_for_reader(@thread.verdict)}/>
    <MessageForm
      is_archived={@thread.verdict.is_archived}
      is_full={@thread.transcript.is_full}
      hint="It will bear “The reader”. Writers see what you say and when, but not your name."
      on.send={await Server.own_conversations.reply(id, version, value)}
    />
  </main>
}
