// A reader's side of their conversations. They name one by its version, so they have no way to ask
// for anyone else's.
import server/backend { Tx, User }
import ./access
import ./meaning
import ./messages { Transcript }
import ./state { Message, State, VerdictKey }
import ./verdicts { OwnVerdict }

pub type MessageText = state.MessageText

// `verdict` is as it is now.
pub data OwnThread { verdict: OwnVerdict, transcript: Transcript }

export query thread(user: User, db: State, article_id: Text, version: Int) -> OwnThread {
  conversation = access.own_conversation(db, user, article_id, version)
  verdict = verdicts.own_verdicts_on(db, user, article_id).first_where(it => it.version == version)
    else panic("a conversation is about a verdict")
  OwnThread { verdict, transcript: messages.transcript(db, conversation) }
}

export mutation reply(
  _: User,
  edit db: State,
  edit tx: Tx,
  article_id: Text,
  version: Int,
  text: MessageText,
) {
  spec number = meaning.verdict_at(old db, (article_id, version, (old tx).user_id))?.number
  claim succeeds
    == (number is some(own)
      and (old db).conversations.row((article_id, version, own)) is not none
      and meaning.has_room(old db, (article_id, version, own)))
  claim if succeeds and number is some(own) {
    meaning.was_sent(old db, db, (article_id, version, own), Message {
      sender: :reader,
      text,
      sent_at: tx.now,
    })
  }

  (key, so_far) = access.callers_conversation(db, tx, article_id, version)
  messages.add(edit db, tx, key, so_far, :reader, text)
}

// `shown` is how many of its messages are on their screen.
export mutation mark_opened(
  _: User,
  edit db: State,
  edit tx: Tx,
  article_id: Text,
  version: Int,
  shown: Int,
) {
  (key, conversation) = access.callers_conversation(db, tx, article_id, version)
  db.opened_by_readers.put(
    key,
    messages.opened_after(conversation, db.opened_by_readers.get(key), shown),
  )
}

// How many have a writer's message that they haven't opened, leaving out archived articles'.
export query unopened(user: User?, db: State) -> Int by anyone {
  reader = user else return 0
  access.own_keys(db, reader).count(key => is_counted(db, reader, key))
}

pub fn is_counted(db: State, user: User, key: VerdictKey) -> Bool {
  (id, version, _) = key
  not db.is_archived(id)
    and access.own_verdicts(db, user, id, [version]).any(own => access.has_unopened(db, id, own))
}
