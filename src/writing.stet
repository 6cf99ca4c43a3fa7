// Publishing an article, and rewriting it. Each save adds a version, and none is ever edited.
import calls { Edit }
import unicode
import server/backend { Staff, Tx }
import ../share/reasons { Reason }
import ./access
import ./account
import ./feedback { Feedback, Tally }
import ./meaning
import ./meaning_proofs
import ./state { Article, Body, ChangeNote, Content, State, Title, Topic, Version }

export query byline(staff: Staff, db: State) -> Text { account.name_of(db, staff.id) }

// Returns the new article's id.
export mutation publish(_: Staff, edit db: State, edit tx: Tx, content: Content) -> Text {
  id = tx.new_id()
  version = Version { content: trimmed(content), author_id: tx.user_id, saved_at: tx.now }
  db.versions.insert((id, 1), version)
  db.articles.insert(id, Article { latest: 1 })
  id
}

// One reason's standing complaints, with the newest few of their comments.
pub data Grievance {
  key reason: Reason,
  standing: Int,
  is_flagged: Bool,
  comments: List<Text>,
  comment_count: Int,  // including those that aren't in `comments`
}

// What a writer starts a rewrite from.
pub data Brief { version: Int, content: Content, grievances: List<Grievance> }

const comments_shown = 3

export query brief(staff: Staff, db: State, id: Text) -> Brief {
  // Its counts and flags are those of the saved verdicts and ticks.
  claim if succeeds {
    result.grievances.map(it => it.reason) == Reason.all and every it in result.grievances {
      it.standing == meaning.standing(db, id, it.reason)
        and it.is_flagged == (meaning.raised_again(db, id, it.reason) > 0)
    }
  }

  version = access.published_article(db, id).latest
  heard = access.feedback_on(db, staff, id)
  proof meaning_proofs.tallies_agree(db, id, heard)
  grievances = Reason.all.map(reason => grievance(heard, reason))
  Brief { version, content: db.version(id, version).content, grievances }
}

fn grievance(heard: Feedback, reason: Reason) -> Grievance {
  Tally { standing, raised_again, .. } = heard.tally(reason)
  var comments = heard.standing_comments(reason)
  comment_count = comments.size
  comments.truncate(comments_shown)
  Grievance { reason, standing, is_flagged: raised_again > 0, comments, comment_count }
}

// The comment of each complaint that ticking this reason would set aside, newest first.
export query all_comments(staff: Staff, db: State, id: Text, reason: Reason) -> List<Text> {
  access.feedback_on(db, staff, id).standing_comments(reason)
}

// All that a writer enters for a rewrite. It's one record, so that the editor's draft keeps it all.
// `cures` has the reasons that they ticked.
pub data Revision { content: Content, cures: List<Reason> = [], note: ChangeNote = "" }

// Returns what the next rewrite starts from, which has no ticks and no note.
export mutation rewrite(
  _: Staff,
  edit db: State,
  edit tx: Tx,
  id: Text,
  change: Edit<Revision>,
) -> Revision {
  // The new version is the current one, and has just the ticks and the note that were sent.
  claim if succeeds {
    db.articles.row(id) is some(after)
      and after.latest - 1 == (old db).articles.row(id)?.latest
      and db.versions.row((id, after.latest)) is some(saved)
      and saved.content == result.content
      and (old db).versions.row((id, after.latest - 1)) is some(replaced)
      and change.over(Revision { content: replaced.content }) returns sent
      and saved.note == sent.note
      and every reason: Reason {
        meaning.is_ticked(db, id, after.latest, reason) == sent.cures.has(reason)
      }
  }

  article = access.published_article(db, id)
  current = db.version(id, article.latest).content
  revision = change.over(Revision { content: current })
  content = trimmed(revision.content)
  check_changed(current, content, revision.cures)
  save_next_version(edit db, tx, id, article, Revision { ..revision, content })
  Revision { content }
}

// Makes the revision the article's current version, in the caller's name. A caller may have sent a
// tick twice, so each is saved once, in the reasons' order.
pub fn save_next_version(edit db: State, tx: Tx, id: Text, article: Article, revision: Revision) {
  latest = article.latest + 1
  version = Version {
    content: revision.content,
    author_id: tx.user_id,
    saved_at: tx.now,
    cures: Reason.all.filter(reason => revision.cures.has(reason)),
    note: revision.note,
  }

  db.versions.insert((id, latest), version)
  db.articles.put(id, Article { ..article, latest })
}

// Without this, a writer could wave complaints away by ticking them and saving the same words.
fn check_changed(current: Content, content: Content, cures: [Reason]) {
  if not cures.is_empty() and content.has_same_words(current) {
    fail calls.invalid(
      "Spacing alone cures nothing. To cure a complaint, change the title or the text."
    )
  }

  if content == current {
    fail calls.invalid("Nothing has changed, so there's nothing to save.")
  }
}

fn trimmed(content: Content) -> Content {
  Content {
    title: Title.of(unicode.trim(content.title)) else fail calls.invalid("Enter a title."),
    topic: Topic.of(unicode.trim(content.topic)) else fail calls.invalid("Enter a topic."),
    body: Body.of(unicode.trim(content.body)) else fail calls.invalid("Enter some text."),
  }
}
