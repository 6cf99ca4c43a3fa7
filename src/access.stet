// Who may see and do what. Queries and mutations get their rows from these functions, and don't
// test the user themselves.
import calls
import server/backend { Staff, Tx, User }
import server/private_rows { Private }
import ./feedback { Feedback }
import ./meaning
import ./roles { Role }
import ./state { Article, Conversation, Message, NumberedKey, State, Verdict, VerdictKey }

pub fn is_writer(user: User) -> Bool { user.role >= Role.writer.rank() }
pub fn is_admin(user: User) -> Bool { user.role >= Role.admin.rank() }

pub fn check_writer(staff: Staff) {
  if staff.role < Role.writer.rank() { fail calls.forbidden("Only a writer can see that.") }
}

pub fn check_admin(staff: Staff) {
  if not is_admin(User.of_staff(staff)) { fail calls.forbidden("Only an admin can manage people.") }
}

// ## Articles

// Anyone may read an article, unless it has been archived.
pub fn published_article(db: State, id: Str) -> Article {
  article = any_article(db, id)
  if article.is_archived { fail calls.not_found("That article has been archived.") }
  article
}

pub fn published_articles(db: State) -> Map<Text, Article> {
  claim every id: Text {
    result.get(id) == if meaning.is_published(db, id) { db.articles.row(id) } else { none }
  }

  var articles = db.articles.all().to_map()
  articles.retain((_, article) => not article.is_archived)
  articles
}

// A writer may see an archived article too.
pub fn article_for_writer(db: State, _staff: Staff, id: Str) -> Article { any_article(db, id) }

pub fn archived_articles(db: State, _staff: Staff) -> Map<Text, Article> {
  var articles = db.articles.all().to_map()
  articles.retain((_, article) => article.is_archived)
  articles
}

fn any_article(db: State, id: Str) -> Article {
  db.articles.get(id) else fail calls.not_found("There's no such article.")
}

// ## Verdicts

// Anyone who has saved a version of an article is one of its writers, whatever their role is now.
pub fn wrote(db: State, user_id: Str, article_id: Str) -> Bool {
  db.has_version_by(article_id, user_id)
}

pub fn article_to_rate(db: State, user_id: Str, id: Str, version: Int) -> Article {
  article = published_article(db, id)
  if version > article.latest or not db.versions.has((id, version)) {
    fail calls.not_found("That article has no such version.")
  }

  if wrote(db, user_id, id) {
    fail calls.forbidden("You can't rate an article once you've saved a version of it.")
  }

  article
}

// The verdict on a version of whoever is making this change.
pub fn callers_verdict(db: State, tx: Tx, id: Str, version: Int) -> Verdict? {
  claim result == meaning.verdict_at(db, (id, version, tx.user_id))

  stored = try db.verdicts.get((id, version, tx.user_id))
  stored.read(private_rows.read_as(tx.user_id)) else panic("a verdict is filed under its reader")
}

pub fn verdict_to_withdraw(db: State, tx: Tx, id: Str, version: Int) -> Verdict {
  _ = published_article(db, id)
  verdict = callers_verdict(db, tx, id, version)
    else fail calls.not_found("You haven't rated that version.")
  if not db.versions.has((id, version)) { panic("a verdict is on a version") }
  if wrote(db, tx.user_id, id) {
    fail calls.forbidden(
      "You can't withdraw a complaint once you've saved a version of the article."
    )
  }

  verdict
}

pub fn own_keys(db: State, user: User) -> List<VerdictKey> {
  claim result.strictly_sorted((a, b) => a < b)
  claim every key: VerdictKey {
    result.has(key) == (key.2 == user.id and db.verdicts.row(key) is not none)
  }

  db.verdicts.all_with_key(it => it.reader, user.id).keys()
}

// The user's verdicts on these versions of an article.
pub fn own_verdicts(db: State, user: User, article_id: Str, versions: [Int]) -> List<Verdict> {
  claim every own in result {
    any version: Int {
      meaning.verdict_at(db, (article_id, version, user.id)) == own
    }
  }

  rows = versions.map(version => db.verdicts.get((article_id, version, user.id)))
  rows.filter_map(stored => read_own(user, try stored))
}

pub fn read_own(user: User, stored: Private<Verdict>) -> Verdict? {
  claim (result is not none) == (stored.owner == user.id)

  stored.read(private_rows.read_as(user.id))
}

// A writer may read all of an article's verdicts, without their readers' ids.
pub fn feedback_on(db: State, staff: Staff, article_id: Str) -> Feedback {
  claim succeeds == (staff.role >= Role.writer.rank())
  claim if succeeds { meaning.is_feedback_on(db, article_id, result) }

  check_writer(staff)
  rows = db.verdict_rows(article_id)
  verdicts = rows.filter_map(((_, stored)) => copy stored.read(private_rows.read_as(stored.owner)))

  // The rows are in the order of their readers' ids, which would hint at who said what.
  Feedback { rewrites: db.rewrites(article_id), verdicts: feedback.oldest_first(verdicts) }
}

// ## Conversations

// A writer may read any of them, since none says who its reader is.
pub fn conversation_for_writer(db: State, _staff: Staff, key: NumberedKey) -> Conversation? {
  db.conversations.get(key)
}

// The oldest of its reader's messages that no writer has opened.
pub fn waiting_message(db: State, _staff: Staff, key: NumberedKey) -> Message? {
  opened = db.opened_by_writers.get(key) else 0
  try db.conversations.read(key, it => it.first_unopened(opened, from_reader: true))
}

// The conversation about the user's verdict on this version.
pub fn own_conversation(db: State, user: User, id: Str, version: Int) -> Conversation {
  [verdict] = own_verdicts(db, user, id, [version]) else fail no_conversation()
  db.conversations.get((id, verdict.version, verdict.number)) else fail no_conversation()
}

// The same for whoever is making this change, with its key.
pub fn callers_conversation(
  db: State,
  tx: Tx,
  id: Text,
  version: Int,
) -> (NumberedKey, Conversation) {
  verdict = callers_verdict(db, tx, id, version) else fail no_conversation()
  key = (id, version, verdict.number)
  (key, db.conversations.get(key) else fail no_conversation())
}

pub fn no_conversation() -> calls.CallError { calls.not_found("There's no such conversation.") }

// Whether a reader's own verdict has a writer's message that they haven't opened.
pub fn has_unopened(db: State, id: Str, own: Verdict) -> Bool {
  key = (id, own.version, own.number)
  db.conversations.read(key, it => {
    it.first_unopened(db.opened_by_readers.get(key) else 0) is not none
  }) == true
}
