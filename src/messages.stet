// What both sides of a conversation do alike: reading its messages, and adding one.
import calls
import server/backend { Tx }
import ./access
import ./account
import ./state {
  Conversation, Grounds, Message, MessageText, NumberedKey, Sender, State, max_messages,
}

// `writer` is their name, or none for the reader.
pub data ShownMessage { writer: Text?, text: Text, sent_at: Moment }

// `grounds` are as they were when it began, and `messages` has the oldest first.
pub data Transcript { grounds: Grounds, messages: List<ShownMessage>, is_full: Bool }

pub fn transcript(db: State, conversation: Conversation) -> Transcript {
  messages = conversation.messages.map(message => ShownMessage {
    writer: if message.sender is :writer(id) { account.name_of(db, id) } else { none },
    text: message.text,
    sent_at: message.sent_at,
  })

  Transcript { grounds: conversation.grounds, messages, is_full: messages.size == max_messages }
}

// Saves `so_far` with one more message.
pub fn add(
  edit db: State,
  tx: Tx,
  key: NumberedKey,
  so_far: Conversation,
  sender: Sender,
  text: MessageText,
) {
  _ = access.published_article(db, key.0)
  if so_far.messages.size == max_messages {
    fail calls.forbidden("This conversation is full, since it has {max_messages} messages.")
  }

  messages = so_far.messages + [Message { sender, text, sent_at: tx.now }]
  db.conversations.put(key, Conversation { ..so_far, messages })
}

// How many messages count as opened once a screen has shown the first `shown`. Any that came after
// those stay unopened, and a screen that's out of date takes nothing back.
pub fn opened_after(conversation: Conversation, opened: Int?, shown: Int) -> Int {
  if not 0 <= shown <= conversation.messages.size { fail calls.invalid("There's no such message.") }
  max(opened else 0, shown)
}
