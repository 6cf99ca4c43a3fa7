// The writers' side of conversations about complaints. Nothing here says who a reader is.
import calls { Seen }
import fields
import server/backend { Staff, Tx }
import ./access
import ./complaints { ListedComplaint }
import ./feedback { Feedback }
import ./meaning
import ./messages { Transcript }
import ./state { Conversation, Grounds, Message, NumberedKey, State, Verdict }

pub type MessageText = state.MessageText

// `grounds` are as they were when it began, and `complaint` is as in a Thread.
pub data ListedConversation {
  version: Int,
  number: Int,
  grounds: Grounds,
  complaint: ListedComplaint?,
  messages: Int,
  last_sent_at: Moment?,
}

pub ListedConversation is fields.Fields

// All of an article's conversations, whatever their verdicts have become.
export query list(staff: Staff, db: State, id: Text) -> List<ListedConversation> {
  listed(db, staff, id, access.feedback_on(db, staff, id))
}

pub fn listed(db: State, staff: Staff, id: Text, heard: Feedback) -> List<ListedConversation> {
  heard.verdicts.filter_map(verdict => {
    conversation =
      try access.conversation_for_writer(db, staff, (id, verdict.version, verdict.number))
    ListedConversation {
      version: verdict.version,
      number: verdict.number,
      grounds: conversation.grounds,
      complaint: complaints.listed(db, id, verdict, heard.rewrites),
      messages: conversation.messages.size,
      last_sent_at: conversation.messages.last()?.sent_at,
    }
  })
}

// A verdict and its conversation. `complaint` is the verdict as it is now, or none if it says that
// the article helped. `transcript` is none until a writer has written.
pub data Thread {
  title: Text,
  is_archived: Bool,
  complaint: ListedComplaint?,
  transcript: Transcript?,
  is_waiting: Bool,  // It has a reader's message that no writer has opened.
}

export query thread(staff: Staff, db: State, id: Text, version: Int, number: Int) -> Thread {
  article = access.article_for_writer(db, staff, id)
  heard = access.feedback_on(db, staff, id)
  verdict = numbered(heard, version, number)
  conversation = access.conversation_for_writer(db, staff, (id, version, number))
  Thread {
    title: db.version(id, article.latest).content.title,
    is_archived: article.is_archived,
    complaint: complaints.listed(db, id, verdict, heard.rewrites),
    transcript: conversation.map(it => messages.transcript(db, it)),
    is_waiting: access.waiting_message(db, staff, (id, version, number)) is not none,
  }
}

fn numbered(heard: Feedback, version: Int, number: Int) -> Verdict {
  heard.verdicts.first_where(it => it.version == version and it.number == number)
    else fail calls.not_found("There's no such complaint.")
}

// A verdict as a writer saw it. `grounds` is none if it isn't a complaint.
pub data Subject { key id: Text, key version: Int, key number: Int, grounds: Grounds? }

// If a colleague has got there first, this adds to their conversation.
export mutation start(
  staff: Staff,
  edit db: State,
  edit tx: Tx,
  seen: Seen<Subject>,
  text: MessageText,
) {
  spec chosen = (seen.value.id, seen.value.version, seen.value.number)
  claim if succeeds {
    meaning.has_room(old db, chosen) and meaning.was_sent(old db, db, chosen, Message {
      sender: :writer(tx.user_id),
      text,
      sent_at: tx.now,
    })
  }

  // A new conversation keeps the complaint as its writer saw it, which is as it is.
  claim if succeeds and (old db).conversations.row(chosen) is none {
    seen.value.grounds is some(grounds)
      and meaning.is_complaint(old db, chosen, grounds)
      and db.conversations.row(chosen)?.grounds == grounds
  }

  Subject { id, version, number, .. } = seen.value
  key = (id, version, number)
  so_far = access.conversation_for_writer(db, staff, key) else Conversation {
    grounds: unchanged_grounds(access.feedback_on(db, staff, id), seen),
    messages: [],
  }

  messages.add(edit db, tx, key, so_far, :writer(tx.user_id), text)
}

fn unchanged_grounds(heard: Feedback, seen: Seen<Subject>) -> Grounds {
  verdict = numbered(heard, seen.value.version, seen.value.number)
  :failed(reason) = verdict.answer else fail calls.forbidden(
    "Its reader now says that the page helped, so there's no complaint to answer."
  )
  grounds = Grounds { reason, comment: verdict.comment }
  seen.check_unchanged(
    Subject { ..seen.value, grounds },
    message: "Its reader has changed this complaint. Read it again before you send your message.",
  )

  grounds
}

export mutation reply(
  staff: Staff,
  edit db: State,
  edit tx: Tx,
  id: Text,
  version: Int,
  number: Int,
  text: MessageText,
) {
  spec chosen = (id, version, number)
  claim succeeds
    == ((old db).conversations.row(chosen) is not none and meaning.has_room(old db, chosen))
  claim if succeeds {
    meaning.was_sent(old db, db, chosen, Message {
      sender: :writer(tx.user_id),
      text,
      sent_at: tx.now,
    })
  }

  key = (id, version, number)
  so_far = access.conversation_for_writer(db, staff, key) else fail access.no_conversation()
  messages.add(edit db, tx, key, so_far, :writer(tx.user_id), text)
}

// `shown` is how many of its messages are on the writer's screen.
export mutation mark_opened(
  staff: Staff,
  edit db: State,
  id: Text,
  version: Int,
  number: Int,
  shown: Int,
) {
  key = (id, version, number)
  conversation = access.conversation_for_writer(db, staff, key) else fail access.no_conversation()
  db.opened_by_writers.put(
    key,
    messages.opened_after(conversation, db.opened_by_writers.get(key), shown),
  )
}

// A conversation, with the oldest of its reader's messages that no writer has opened.
pub data Waiting {
  key id: Text,
  key version: Int,
  key number: Int,
  title: Text,
  text: Text,
  sent_at: Moment,
}

// Gives the longest waiting first, and leaves out archived articles'.
export query waiting(staff: Staff, db: State) -> List<Waiting> {
  found = db.conversations.all().keys().filter_map(key => waiting_at(db, staff, key))
  found.sorted_by(it => it.sent_at)
}

fn waiting_at(db: State, staff: Staff, key: NumberedKey) -> Waiting? {
  (id, version, number) = key
  article = db.articles.get(id) else panic("an article is never removed")
  if article.is_archived { return none }
  message = try access.waiting_message(db, staff, key)
  title = db.version(id, article.latest).content.title
  Waiting { id, version, number, title, text: message.text, sent_at: message.sent_at }
}
