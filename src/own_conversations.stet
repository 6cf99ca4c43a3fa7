// A reader's side of their conversations. They name one by its version, so they have no way to ask
// for anyone else's.
import server/backend { Tx, User }
import ./access
import ./messages { Transcript }
import ./state { State }
import ./verdicts { OwnVerdict }

pub type MessageText = state.MessageText

// `verdict` is as it is now.
pub data OwnThread { verdict: OwnVerdict, transcript: Transcript }

export query thread(user: User, db: State, article_id: Text, version: Int) -> OwnThread {
  conversation = access.own_conversation(db, user, article_id, version)
  verdict = verdicts.own_verdicts_on(db, user, article_id).first_where(it => it.version == version)
    else panic("a conversation is about a verdict")
  OwnThread { verdict, transcript: messages.transcript(db, conversation) }
}

export mutation reply(
  _: User,
  edit db: State,
  edit tx: Tx,
  article_id: Text,
  version: Int,
  text: MessageText,
) {
  (key, so_far) = access.callers_conversation(db, tx, article_id, version)
  messages.add(edit db, tx, key, so_far, :reader, text)
}
