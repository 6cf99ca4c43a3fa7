// What the server saves, and the rules that it follows. Rows are held in memory, and each change is
// synced to a log on disk before the reply is sent.
import unicode
import server/members
import server/private_rows { Private }
import server/saved_state
import server/store
import ../share/reasons { Reason }
import ./cures { Complaint, Rewrite }
import ./meaning
import ./roles { Role }

part state_rules

// A form shows the message that follows each `where`.
pub type UserName = Text
  where not it.is_blank() and it.char_count() <= 100, "Enter a name of up to 100 characters."

pub type Title = Text
  where not it.is_blank() and it.char_count() <= 100, "Enter a title of up to 100 characters."

pub type Topic = Text
  where not it.is_blank() and it.char_count() <= 40, "Enter a topic of up to 40 characters."

pub type Body = Text
  where not it.is_blank() and it.char_count() <= 10_000, "Enter a text of up to 10,000 characters."

pub type ChangeNote = Text where it.char_count() <= 200, "Keep the note to 200 characters."
pub type Comment = Text where it.char_count() <= 500, "Keep your comment to 500 characters."

pub type MessageText = Text
  where not it.is_blank() and it.char_count() <= 500, "Enter a message of up to 500 characters."

// What a reader sees of an article.
pub data Content { title: Title, topic: Topic, body: Body }

// True if the titles and the texts differ in nothing but spacing.
pub fn Content.has_same_words(self, other: Content) -> Bool {
  words_by_line(@title) == words_by_line(other.title)
    and words_by_line(@body) == words_by_line(other.body)
}

fn words_by_line(text: Str) -> List<List<Str>> {
  text.lines().filter(line => not line.is_blank()).map(line => unicode.words(line))
}

// `latest` is the number of the version that readers are shown.
pub data Article { latest: Int, is_archived: Bool = false }

pub data Version {
  content: Content,
  author_id: Text,
  saved_at: Moment,
  cures: List<Reason> = [],  // the reasons that its writer ticked
  note: ChangeNote = "",
}

pub type Answer = helpful | failed(Reason)

// `given_during` is the version that was current when the verdict came. `number` tells it from the
// others on its version, so that a writer can name it without knowing its reader. It lasts through
// any change of answer, and is 0 only until numbering.stet has run.
pub data Verdict {
  answer: Answer,
  comment: Comment,
  version: Int,
  given_during: Int,
  given_at: Moment,
  is_withdrawn: Bool = false,
  number: Int = 0,
} where version <= given_during

pub fn Verdict.complaint(self) -> Complaint? {
  :failed(reason) = @answer else return none
  @as_complaint(reason)
}

// The complaint that this would be, had its reader given that reason.
pub fn Verdict.as_complaint(self, reason: Reason) -> Complaint {
  Complaint { reason, version: @version, given_during: @given_during, is_withdrawn: @is_withdrawn }
}

// The article's id, the version's number and the reader's id. A table has one row for a key, so a
// reader can't have two verdicts on a version.
pub type VerdictKey = (Text, Int, Text)

// A verdict as writers know it: the article's id, the version's number and the verdict's own.
pub type NumberedKey = (Text, Int, Int)

// Nothing is looked up by `number`, which is there so that no two verdicts can share one.
pub data VerdictIndexes { reader: store.Index<Text>, number: store.Index<NumberedKey> }

pub VerdictIndexes is store.Indexes<VerdictKey, Private<Verdict>> {
  // Stet takes any edit to this function, even to a name, for a change to the saved types.
  fn add_keys(edit self, key: VerdictKey, verdict: Private<Verdict>) {
    @reader.add(key.2)
    number = verdict.read_for_index(@number).number
    if number != 0 { @number.add_unique((key.0, key.1, number)) }
  }
}

// A writer is known by their id, and the reader isn't.
pub type Sender = reader | writer(Text)

pub data Message { sender: Sender, text: MessageText, sent_at: Moment }

pub const max_messages = 50

// What a complaint says.
pub data Grounds { reason: Reason, comment: Comment }

// `grounds` are as they were when it began. Nothing in here says who its reader is, who is whoever
// gave the verdict that has its key.
pub data Conversation { grounds: Grounds, messages: List<Message> }
  where messages.size <= max_messages

// The oldest of the reader's messages after the first `opened`, or else of the writers'.
pub fn Conversation.first_unopened(self, opened: Int, from_reader: Bool = false) -> Message? {
  for i, message in @messages {
    if i >= opened and (message.sender is :reader) == from_reader { return message }
  }

  none
}

pub type State {
  // By user id. Show these to others, and not email addresses.
  pub names: store.Table<Text, UserName> = store.Table(),

  pub articles: store.Table<Text, Article> = store.Table(),  // by id

  // By article id and version number, which counts from 1.
  pub versions: store.Table<(Text, Int), Version> = store.Table(),
  pub verdicts: store.Table<VerdictKey, Private<Verdict>, store.InMemory, VerdictIndexes> =
    store.Table(),

  pub conversations: store.Table<NumberedKey, Conversation> = store.Table(),

  // How many of a conversation's messages each side has been shown. Neither is told the other's.
  pub opened_by_readers: store.Table<NumberedKey, Int> = store.Table(),
  pub opened_by_writers: store.Table<NumberedKey, Int> = store.Table(),
}

pub State is store.Tables

pub fn State.version(self, article_id: Str, number: Int) -> Version {
  @versions.get((article_id, number)) else panic("an article has each version up to its latest")
}

pub fn State.is_archived(self, article_id: Str) -> Bool {
  @articles.get(article_id)?.is_archived == true
}

pub fn State.has_version_by(self, article_id: Str, user_id: Str) -> Bool {
  claim result == meaning.has_saved_a_version(self, article_id, user_id)

  for row in @versions.all().under(article_id) {
    if row.read(version => version.author_id == user_id) {
      prove @versions.row((article_id, row.key().1))?.author_id == user_id
      return true
    }
  }

  false
}

pub fn State.rewrites(self, article_id: Str) -> List<Rewrite> {
  claim meaning.are_rewrites_of(self, article_id, result)

  history = @versions.all().under(article_id).to_list()
  history.map((((_, number), version)) => Rewrite { number, cures: version.cures })
}

pub fn State.verdict_rows(self, article_id: Str) -> List<(VerdictKey, Private<Verdict>)> {
  spec wanted = @verdicts.entries().filter(row => row.0.0 == article_id)
  claim identical(result, wanted)

  rows = @verdicts.all().under(article_id).to_list()
  prove wanted.strictly_sorted((a, b) => a.0 < b.0)
  prove every row in rows {
    any other in wanted { identical(row, other) }
  }

  proof same_members_sorted(rows, wanted, (a, b) => a.0 < b.0)
  rows
}

// This looks inside anyone's verdict, so the claim in main.stet limits what may call it.
pub fn verdict_in(stored: read Private<Verdict>?) -> read Verdict? {
  row = try stored
  row.read(private_rows.read_as(row.owner))
}

pub const database = saved_state.Database<State>.new()

// Users sign in with an email address that they've shown is theirs. Their session is in a cookie.
pub const store_options: saved_state.Options = saved_state.Options {
  members: members.Options {
    token_transport: :cookie,
    names: :confirmed_emails,
    // So that an admin who leaves can be removed by another.
    top_role: Role.admin.rank(),
  },
}

pub State is saved_state.Stored {
  keeps_members = true
  keeps_jobs = true
  staff_role = Role.writer.rank()  // The lowest rank for an export that takes `Staff`.

  // This runs after every change, whichever mutation, job or sign-up made it. If a rule is broken,
  // nothing is saved. Each rule is a function in state_rules.stet, and a test in state.tests has
  // its sentence as a title.
  //
  // `keeps_rule` checks a rule as the change is made. The `proved require` after it never runs, and
  // has `stet prove` show that no mutation or job can break that rule.
  fn rules(before: State, after: State, edit tx: saved_state.Tx) {
    // A new table won't compile until it's listed here, so that nobody forgets its rules.
    State {
      names: _,
      articles: _,
      versions: _,
      verdicts: _,
      conversations: _,
      opened_by_readers: _,
      opened_by_writers: _,
    } = after

    // This rule isn't proved, and is only checked as each change is made.
    tx.guard_rule("only an admin can set someone else's name", names_are_own(before, after, tx))

    // ## Articles

    var kept = tx.keeps_rule("a saved version never changes", versions_are_fixed(before, after))
    proved require kept

    kept = tx.keeps_rule(
      "only a writer changes an article, in their own name",
      articles_are_by_writers(before, after, tx),
    )
    proved require kept

    kept = tx.keeps_rule(
      "an article stays, and gains one version at a time",
      versions_come_in_order(before, after),
    )
    proved require kept

    kept = tx.keeps_rule(
      "a rewrite changes something, and a cure changes the words",
      rewrites_change_enough(before, after),
    )
    proved require kept

    kept = tx.keeps_rule(
      "an archived article isn't rated or rewritten",
      archive_is_closed(before, after),
    )
    proved require kept

    // ## Verdicts

    kept = tx.keeps_rule(
      "only its reader gives or alters a verdict, and nobody removes one",
      verdicts_are_own(before, after, tx),
    )
    proved require kept

    kept = tx.keeps_rule(
      "a verdict is on a version of an article that only others wrote",
      authors_never_rate(before, after),
    )
    proved require kept

    kept = tx.keeps_rule(
      "a verdict on a replaced version can only be withdrawn",
      past_verdicts_are_fixed(before, after),
    )
    proved require kept

    kept = tx.keeps_rule(
      "only a standing complaint is withdrawn, and as it was",
      withdrawals_were_standing(before, after),
    )
    proved require kept

    kept = tx.keeps_rule(
      "a verdict records its version, and the current one",
      verdicts_are_dated(before, after),
    )
    proved require kept

    kept = tx.keeps_rule(
      "a replaced version takes verdicts for a day at most",
      verdicts_are_in_time(before, after, tx),
    )
    proved require kept

    kept = tx.keeps_rule("a verdict keeps its number", numbers_are_fixed(before, after))
    proved require kept

    // ## Conversations

    kept = tx.keeps_rule(
      "a conversation only ever gains a message, at its end",
      conversations_only_grow(before, after),
    )
    proved require kept

    kept = tx.keeps_rule(
      "a message is a writer's in their own name, or its reader's answer",
      messages_are_by_a_party(before, after, tx),
    )
    proved require kept

    kept = tx.keeps_rule(
      "only a published article takes messages",
      messages_need_a_published_article(before, after),
    )
    proved require kept

    kept = tx.keeps_rule(
      "no message changes a verdict or an article",
      messages_change_no_figure(before, after),
    )
    proved require kept

    kept = tx.keeps_rule(
      "nobody opens a conversation for the other side",
      each_side_opens_its_own(before, after, tx),
    )
    proved require kept
  }
}
