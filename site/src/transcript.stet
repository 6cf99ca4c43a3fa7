// The parts of a conversation that its reader and the writers both see.
import widgets/relative_time { RelativeTime }
import ../../src/conversations { MessageText }
import ../../src/messages { Transcript }
import ../../src/state { Grounds }
import ./complaint_parts { QuotedComment }
import ./reason_badge { ReasonBadge }

pub view Complaint(grounds: Grounds) {
  <div><ReasonBadge reason={grounds.reason}/></div>
  <QuotedComment comment={grounds.comment}/>
}

// `grounds_now` is what the verdict says now, or none if that's that the article helped.
pub view Messages(transcript: Transcript, grounds_now: Grounds?) {
  if grounds_now != transcript.grounds {
    <section class="stack at-start">
      <h2>"The complaint when this began"</h2>
      <Complaint grounds={transcript.grounds}/>
    </section>
  }
  <ol class="messages" aria-label="Messages">
    for i, message in transcript.messages key i {
      <li class.from-reader={message.writer is none}>
        <div class="row">
          <b>{message.writer else "The reader"}</b>
          <small class="muted"><RelativeTime at={message.sent_at} is_past={true}/></small>
        </div>
        <p class="comment">{message.text}</p>
      </li>
    }
  </ol>
}

// `hint` says what name the message will bear.
pub view MessageForm(is_archived: Bool, is_full: Bool, hint: Str, on.send: MessageText) {
  fn send(text: MessageText) { await on.send(text) }

  if is_archived {
    <p class="alert warning">"This article is archived, so it takes no messages."</p>
  } else if is_full {
    <p class="alert">"This conversation is full, so it takes no more messages."</p>
  } else {
    // The key never changes, which tells the page that typing is safe to put back after a reload,
    // even if more messages have come meanwhile.
    <form
      key={1}
      on.submit={
        await send(form)
        form.reset()
      }
    >
      <label>"Your message" <textarea name="text" rows="3"></textarea></label>
      <div class="row">
        <button class="primary">"Send"</button><small class="muted">{hint}</small>
      </div>
    </form>
  }
}
