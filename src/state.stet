// What the server saves, and the rules that it follows. Rows are held in memory, and each change is
// synced to a log on disk before the reply is sent.
import unicode
import server/members
import server/private_rows { Private }
import server/saved_state
import server/store
import ../share/reasons { Reason }
import ./cures { Complaint, Rewrite }
import ./meaning
import ./roles { Role }

// A form shows the message that follows each `where`.
pub type UserName = Text
  where not it.is_blank() and it.char_count() <= 100, "Enter a name of up to 100 characters."

pub type Title = Text
  where not it.is_blank() and it.char_count() <= 100, "Enter a title of up to 100 characters."

pub type Topic = Text
  where not it.is_blank() and it.char_count() <= 40, "Enter a topic of up to 40 characters."

pub type Body = Text
  where not it.is_blank() and it.char_count() <= 10_000, "Enter a text of up to 10,000 characters."

pub type ChangeNote = Text where it.char_count() <= 200, "Keep the note to 200 characters."
pub type Comment = Text where it.char_count() <= 500, "Keep your comment to 500 characters."

pub type MessageText = Text
  where not it.is_blank() and it.char_count() <= 500, "Enter a message of up to 500 characters."

// What a reader sees of an article.
pub data Content { title: Title, topic: Topic, body: Body }

// True if the titles and the texts differ in nothing but spacing.
pub fn Content.has_same_words(self, other: Content) -> Bool {
  words_by_line(@title) == words_by_line(other.title)
    and words_by_line(@body) == words_by_line(other.body)
}

fn words_by_line(text: Str) -> List<List<Str>> {
  text.lines().filter(line => not line.is_blank()).map(line => unicode.words(line))
}

// `latest` is the number of the version that readers are shown.
pub data Article { latest: Int, is_archived: Bool = false }

pub data Version {
  content: Content,
  author_id: Text,
  saved_at: Moment,
  cures: List<Reason> = [],  // the reasons that its writer ticked
  note: ChangeNote = "",
}

pub type Answer = helpful | failed(Reason)

// `given_during` is the version that was current when the verdict came. `number` tells it from the
// others on its version, so that a writer can name it without knowing its reader. It lasts through
// any change of answer, and is 0 only until numbering.stet has run.
pub data Verdict {
  answer: Answer,
  comment: Comment,
  version: Int,
  given_during: Int,
  given_at: Moment,
  is_withdrawn: Bool = false,
  number: Int = 0,
} where version <= given_during

pub fn Verdict.complaint(self) -> Complaint? {
  :failed(reason) = @answer else return none
  @as_complaint(reason)
}

// The complaint that this would be, had its reader given that reason.
pub fn Verdict.as_complaint(self, reason: Reason) -> Complaint {
  Complaint { reason, version: @version, given_during: @given_during, is_withdrawn: @is_withdrawn }
}

// The article's id, the version's number and the reader's id. A table has one row for a key, so a
// reader can't have two verdicts on a version.
pub type VerdictKey = (Text, Int, Text)

// A verdict as writers know it: the article's id, the version's number and the verdict's own.
pub type NumberedKey = (Text, Int, Int)

// Nothing is looked up by `number`, which is there so that no two verdicts can share one.
pub data VerdictIndexes { reader: store.Index<Text>, number: store.Index<NumberedKey> }

pub VerdictIndexes is store.Indexes<VerdictKey, Private<Verdict>> {
  fn add_keys(edit self, key: VerdictKey, verdict: Private<Verdict>) {
    @reader.add(key.2)
    number = verdict.read_for_index(@number).number
    if number != 0 { @number.add_unique((key.0, key.1, number)) }
  }
}

// A writer is known by their id, and the reader isn't.
pub type Sender = reader | writer(Text)

pub data Message { sender: Sender, text: MessageText, sent_at: Moment }

pub const max_messages = 50

// What a complaint says.
pub data Grounds { reason: Reason, comment: Comment }

// `grounds` are as they were when it began. Nothing in here says who its reader is, who is whoever
// gave the verdict that has its key.
pub data Conversation { grounds: Grounds, messages: List<Message> }
  where messages.size <= max_messages

// The oldest of the reader's messages after the first `opened`, or else of the writers'.
pub fn Conversation.first_unopened(self, opened: Int, from_reader: Bool = false) -> Message? {
  for i, message in @messages {
    if i >= opened and (message.sender is :reader) == from_reader { return message }
  }

  none
}

pub type State {
  // By user id. Show these to others, and not email addresses.
  pub names: store.Table<Text, UserName> = store.Table(),

  pub articles: store.Table<Text, Article> = store.Table(),  // by id

  // By article id and version number, which counts from 1.
  pub versions: store.Table<(Text, Int), Version> = store.Table(),
  pub verdicts: store.Table<VerdictKey, Private<Verdict>, store.InMemory, VerdictIndexes> =
    store.Table(),

  pub conversations: store.Table<NumberedKey, Conversation> = store.Table(),

  // How many of a conversation's messages each side has been shown. Neither is told the other's.
  pub opened_by_readers: store.Table<NumberedKey, Int> = store.Table(),
  pub opened_by_writers: store.Table<NumberedKey, Int> = store.Table(),
}

pub State is store.Tables

pub fn State.version(self, article_id: Str, number: Int) -> Version {
  @versions.get((article_id, number)) else panic("an article has each version up to its latest")
}

pub fn State.is_archived(self, article_id: Str) -> Bool {
  @articles.get(article_id)?.is_archived == true
}

pub fn State.has_version_by(self, article_id: Str, user_id: Str) -> Bool {
  claim result == meaning.has_saved_a_version(self, article_id, user_id)

  for row in @versions.all().under(article_id) {
    if row.read(version => version.author_id == user_id) {
      prove @versions.row((article_id, row.key().1))?.author_id == user_id
      return true
    }
  }

  false
}

pub fn State.rewrites(self, article_id: Str) -> List<Rewrite> {
  claim meaning.are_rewrites_of(self, article_id, result)

  history = @versions.all().under(article_id).to_list()
  history.map(((key, version)) => Rewrite { number: key.1, cures: version.cures })
}

pub fn State.verdict_rows(self, article_id: Str) -> List<(VerdictKey, Private<Verdict>)> {
  spec wanted = @verdicts.entries().filter(row => row.0.0 == article_id)
  claim identical(result, wanted)

  rows = @verdicts.all().under(article_id).to_list()
  prove wanted.strictly_sorted((a, b) => a.0 < b.0)
  prove every row in rows {
    any other in wanted { identical(row, other) }
  }

  proof same_members_sorted(rows, wanted, (a, b) => a.0 < b.0)
  rows
}

fn verdict_in(stored: Private<Verdict>?) -> Verdict? {
  row = try stored
  row.read(private_rows.read_as(row.owner))
}

fn State.was_given_by(self, key: NumberedKey, user_id: Str) -> Bool {
  verdict_in(@verdicts.get((key.0, key.1, user_id)))?.number == key.2
}

// True if an edit withdraws a verdict, and leaves the rest of it as it was.
fn is_withdrawal(was: Private<Verdict>?, now: Private<Verdict>?) -> Bool {
  verdict_in(was) is some(given) and verdict_in(now) == Verdict { ..given, is_withdrawn: true }
}

// True if an edit gives a verdict its first number, and leaves the rest of it as it was.
pub fn is_numbering(was: Private<Verdict>?, now: Private<Verdict>?) -> Bool {
  verdict_in(now) is some(numbered)
    and verdict_in(was) == Verdict { ..numbered, number: 0 }
    and was?.owner == now?.owner
}

// Tests each verdict that has changed, unless it has only been numbered.
fn all_altered(
  before: State,
  after: State,
  rule: pure fn(VerdictKey, Private<Verdict>?, Private<Verdict>?) -> Bool,
) -> Bool {
  after.verdicts.all_changes(before.verdicts, (key, was, now) => {
    is_numbering(was, now) or rule(key, was, now)
  })
}

pub const database = saved_state.Database<State>.new()

// Users sign in with an email address that they've shown is theirs. Their session is in a cookie.
pub const store_options: saved_state.Options = saved_state.Options {
  members: members.Options {
    token_transport: :cookie,
    names: :confirmed_emails,
    // So that an admin who leaves can be removed by another.
    top_role: Role.admin.rank(),
  },
}

pub State is saved_state.Stored {
  keeps_members = true
  keeps_jobs = true
  staff_role = Role.writer.rank()  // The lowest rank for an export that takes `Staff`.

  // This runs after every change, whichever mutation, job or sign-up made it. If a rule is broken,
  // nothing is saved. Each has a test in state.tests.
  fn rules(before: State, after: State, edit tx: saved_state.Tx) {
    State {
      names,
      articles,
      versions,
      verdicts,
      conversations,
      opened_by_readers,
      opened_by_writers,
    } = after

    only_own_name = names.all_changes(before.names, (member_id, _, _) => member_id == tx.user_id)
    tx.guard_rule(
      "only an admin can set someone else's name",
      only_own_name or tx.role >= Role.admin.rank(),
    )

    versions_are_fixed = versions.all_old_rows(before.versions, _ => false)
    kept_versions = tx.keeps_rule("a saved version never changes", versions_are_fixed)
    proved require kept_versions

    is_writer = tx.role >= Role.writer.rank()
    only_writers = articles.all_changes(before.articles, (_, _, _) => is_writer)
      and versions.all_changes(before.versions, (_, _, version) => {
        is_writer and version?.author_id == tx.user_id
      })

    kept_writers =
      tx.keeps_rule("only a writer changes an article, in their own name", only_writers)
    proved require kept_writers

    in_order = articles.all_changes(before.articles, (id, old_article, new_article) => {
      article = new_article else return false
      article.latest == old_article?.latest
        or (article.latest - 1 == (old_article?.latest else 0)
          and versions.has((id, article.latest)))
    })
      and versions.all_changes(before.versions, (key, _, _) => articles.get(key.0)?.latest == key.1)
    kept_order = tx.keeps_rule("an article stays, and gains one version at a time", in_order)
    proved require kept_order

    changes_enough = versions.all_changes(before.versions, (key, _, saved) => {
      version = saved else return true
      if not before.articles.has(key.0) { return version.cures.is_empty() }
      previous = versions.get((key.0, key.1 - 1)) else return false
      (was, now) = (previous.content, version.content)
      if version.cures.is_empty() { now != was } else { not now.has_same_words(was) }
    })

    kept_changes =
      tx.keeps_rule("a rewrite changes something, and a cure changes the words", changes_enough)
    proved require kept_changes

    archive_is_closed = all_altered(before, after, (key, _, _) => {
      not before.is_archived(key.0) and not after.is_archived(key.0)
    }) and versions.all_changes(before.versions, (key, _, _) => not before.is_archived(key.0))

    kept_archive = tx.keeps_rule("an archived article isn't rated or rewritten", archive_is_closed)
    proved require kept_archive

    only_own = all_altered(before, after, (key, _, stored) => {
      key.2 == tx.user_id and stored?.owner == tx.user_id
    })

    kept_own =
      tx.keeps_rule("only its reader gives or alters a verdict, and nobody removes one", only_own)
    proved require kept_own

    by_others = all_altered(before, after, (key, _, _) => {
      versions.has((key.0, key.1)) and not after.has_version_by(key.0, key.2)
    })

    kept_others =
      tx.keeps_rule("a verdict is on a version of an article that only others wrote", by_others)
    proved require kept_others

    past_is_fixed = all_altered(before, after, (key, was, now) => {
      was is none or articles.get(key.0)?.latest == key.1 or is_withdrawal(was, now)
    })

    kept_past =
      tx.keeps_rule("a verdict on a replaced version can only be withdrawn", past_is_fixed)
    proved require kept_past

    only_standing = all_altered(before, after, (key, was, now) => {
      if verdict_in(now)?.is_withdrawn != true { return true }
      complaint = verdict_in(was)?.complaint() else return false
      is_withdrawal(was, now) and cures.is_standing(complaint, after.rewrites(key.0))
    })

    kept_standing =
      tx.keeps_rule("only a standing complaint is withdrawn, and as it was", only_standing)
    proved require kept_standing

    // Which complaints are set aside, and which are failed cures, depends on these two numbers.
    is_dated = all_altered(before, after, (key, was, stored) => {
      if is_withdrawal(was, stored) { return true }
      verdict = (stored else return true).read(private_rows.read_as(key.2)) else return false
      verdict.version == key.1 and articles.get(key.0)?.latest == verdict.given_during
    })

    kept_dates = tx.keeps_rule("a verdict records its version, and the current one", is_dated)
    proved require kept_dates

    in_time = all_altered(before, after, (key, was, now) => {
      if key.1 >= (articles.get(key.0)?.latest else 0) or is_withdrawal(was, now) { return true }
      versions.get((key.0, key.1 + 1)) is some(next) and tx.now <= next.saved_at + 24h
    })

    kept_time = tx.keeps_rule("a replaced version takes verdicts for a day at most", in_time)
    proved require kept_time

    keeps_number = verdicts.all_changes(before.verdicts, (_, was, now) => {
      number = verdict_in(was)?.number else 0
      number == 0 or verdict_in(now)?.number == number
    })

    kept_numbers = tx.keeps_rule("a verdict keeps its number", keeps_number)
    proved require kept_numbers

    only_grows = conversations.all_changes(before.conversations, (_, was, now) => {
      later = now else return false
      earlier = was else return later.messages.size == 1
      later.grounds == earlier.grounds
        and later.messages.size == earlier.messages.size + 1
        and later.messages[..earlier.messages.size] == earlier.messages
    })

    kept_messages =
      tx.keeps_rule("a conversation only ever gains a message, at its end", only_grows)
    proved require kept_messages

    by_a_party = conversations.all_changes(before.conversations, (key, was, now) => {
      message = (now else return true).messages.last() else return true
      message.sent_at == tx.now and match message.sender {
        :writer(id) => is_writer and id == tx.user_id
        :reader => was is not none and after.was_given_by(key, tx.user_id)
      }
    })

    kept_parties =
      tx.keeps_rule("a message is a writer's in their own name, or its reader's answer", by_a_party)
    proved require kept_parties

    is_published = conversations.all_changes(before.conversations, (key, _, _) => {
      articles.get(key.0)?.is_archived == false
    })

    kept_published = tx.keeps_rule("only a published article takes messages", is_published)
    proved require kept_published

    // Every count, flag and outcome is worked out from these three tables.
    is_only_talk = conversations.all_changes(before.conversations, (_, _, _) => false)
      or (verdicts.all_changes(before.verdicts, (_, _, _) => false)
        and versions.all_changes(before.versions, (_, _, _) => false)
        and articles.all_changes(before.articles, (_, _, _) => false))

    kept_figures = tx.keeps_rule("no message changes a verdict or an article", is_only_talk)
    proved require kept_figures

    by_own_side = opened_by_writers.all_changes(before.opened_by_writers, (_, _, _) => is_writer)
      and opened_by_readers.all_changes(before.opened_by_readers, (key, _, _) => {
        after.was_given_by(key, tx.user_id)
      })

    kept_unopened = tx.keeps_rule("nobody opens a conversation for the other side", by_own_side)
    proved require kept_unopened
  }
}
