// A complaint and its conversation, for the writers.
import calls
import tab
import ../../src/conversations { MessageText, Subject }
import ./complaint_parts { Fate, grounds_for_writer }
import ./layout { BackLink, Shell }
import ./reason_badge { AnswerBadge }
import ./transcript { Complaint, MessageForm, Messages }

view ConversationScreen(
  id: Text,
  version: Int,
  number: Int,
) at "/ranking/{id}/complaints/{version}/{number}" in Shell {
  live thread = await Server.conversations.thread(id, version, number)
  live grounds = grounds_for_writer(@thread.complaint)
  live decision = calls.deciding_on(Subject { id, version, number, grounds: @grounds })
  live shown = @thread.transcript?.messages.size else 0

  task mark_opened {
    run while tab.visible and @thread.is_waiting
    restart on @shown

    await Server.conversations.mark_opened(id, version, number, @shown)
  }

  fn send(text: MessageText) {
    if @thread.transcript is none {
      await Server.conversations.start(@decision.seen, text)
    } else {
      await Server.conversations.reply(id, version, number, text)
    }
  }

  <title>"A complaint about {@thread.title}"</title>
  <main class="flow narrow">
    <BackLink href="/ranking/{id}">"Back to the report"</BackLink>
    <header>
      <hgroup><h1>{@thread.title}</h1><p>"A complaint about version {version}"</p></hgroup>
    </header>
    <section class="stack now">
      <h2>"The verdict now"</h2>
      if @thread.complaint is some(complaint) and @grounds is some(grounds) {
        <Complaint grounds={grounds}/>
        <div><Fate complaint={complaint}/></div>
      } else {
        <div><AnswerBadge answer={:helpful}/></div>
      }
    </section>
    if @thread.transcript is some(transcript) {
      <Messages transcript={transcript} grounds_now={@grounds}/>
    }
    <MessageForm
      is_archived={@thread.is_archived}
      is_full={@thread.transcript?.is_full == true}
      hint="It will bear your name. The reader, writers and admins can read it."
      on.send={await send(value)}
    />
  </main>
}
