// Proves that no query about articles, verdicts or conversations says who gave someone else's
// verdict, or shows a conversation to an outsider. Each function asks one query of two States that
// differ only in what its caller mustn't learn, and claims that the replies are the same. Nothing
// calls this code, so add a function for each new query.
import extra/data_table { Query }
import server/backend { Staff, User }
import ../share/reasons { Reason }
import ./access
import ./archive
import ./complaints
import ./conversations
import ./feedback { Feedback }
import ./going_back
import ./library
import ./meaning
import ./own_conversations
import ./ranking
import ./report
import ./roles { Role }
import ./state { NumberedKey, State, VerdictKey }
import ./verdicts
import ./writing

type Outcome<T, E> = replied(T) | refused(E)

fn outcome<T, E>(query: fn() -> T fails E) -> Outcome<T, E> {
  :replied(query() catch refusal { return :refused(refusal) })
}

// A refusal can give a secret away too, so this compares those as well.
fn same_reply<T, E>(one: State, other: State, query: fn(State) -> T fails E) -> ProofOnly<Bool> {
  (first, second) = (outcome(() => query(one)), outcome(() => query(other)))
  proof_only(identical(first, second))
}

// ## Queries that say nothing of any verdict or conversation

spec fn differ_only_in_feedback(one: State, other: State) -> Bool {
  identical(other, State {
    ..one,
    verdicts: other.verdicts,
    conversations: other.conversations,
    opened_by_readers: other.opened_by_readers,
    opened_by_writers: other.opened_by_writers,
  })
}

pub fn article_hides_verdicts(one: State, other: State, id: Text) -> ProofOnly<Bool> fails nothing {
  proved require differ_only_in_feedback(one, other)
  claim result

  same_reply(one, other, db => library.article(db, id))
}

pub fn library_hides_verdicts(one: State, other: State, search: Text) -> ProofOnly<Bool>
    fails nothing {
  proved require differ_only_in_feedback(one, other)
  claim result

  same_reply(one, other, db => library.shelves(db, search))
}

pub fn archive_hides_verdicts(one: State, other: State, staff: Staff) -> ProofOnly<Bool>
    fails nothing {
  proved require differ_only_in_feedback(one, other)
  claim result

  same_reply(one, other, db => archive.list(staff, db))
}

pub fn change_hides_verdicts(
  one: State,
  other: State,
  staff: Staff,
  id: Text,
  version: Int,
) -> ProofOnly<Bool> fails nothing {
  proved require differ_only_in_feedback(one, other)
  claim result

  same_reply(one, other, db => report.change(staff, db, id, version))
}

pub fn visitors_ballot_hides_verdicts(one: State, other: State, id: Text) -> ProofOnly<Bool>
    fails nothing {
  proved require differ_only_in_feedback(one, other)
  claim result

  same_reply(one, other, db => verdicts.ballot(none, db, id))
}

pub fn visitors_count_hides_verdicts(one: State, other: State) -> ProofOnly<Bool> fails nothing {
  claim result

  same_reply(one, other, db => own_conversations.unopened(none, db))
}

// ## Queries that say nothing of other readers' verdicts or conversations

spec fn differ_only_in_others_verdicts(one: State, other: State, user: User) -> Bool {
  differ_only_in_feedback(one, other) and every key: VerdictKey {
    if key.2 == user.id {
      identical(one.verdicts.row(key), other.verdicts.row(key))
        and if meaning.verdict_at(one, key) is some(own) {
          have_same_conversation(one, other, (key.0, own.version, own.number))
        }
    }
  }
}

spec fn have_same_conversation(one: State, other: State, key: NumberedKey) -> Bool {
  identical(one.conversations.row(key), other.conversations.row(key))
    and one.opened_by_readers.row(key) == other.opened_by_readers.row(key)
}

proof fn own_conversations_are_the_same(
  one: State,
  other: State,
  user: User,
  id: Text,
  versions: [Int],
) {
  require differ_only_in_others_verdicts(one, other, user)

  claim if access.own_verdicts(one, user, id, versions) returns given {
    identical(given, access.own_verdicts(other, user, id, versions)) and every own in given {
      have_same_conversation(one, other, (id, own.version, own.number))
        and access.has_unopened(one, id, own) == access.has_unopened(other, id, own)
    }
  }
}

proof fn own_verdicts_are_the_same(one: State, other: State, user: User, id: Text) {
  require differ_only_in_others_verdicts(one, other, user)

  claim if verdicts.own_verdicts_on(one, user, id) returns first {
    if verdicts.own_verdicts_on(other, user, id) returns second { identical(first, second) }
  }

  if one.rewrites(id) returns rewrites {
    own_conversations_are_the_same(one, other, user, id, rewrites.map(it => it.number))
  }
}

pub fn own_list_hides_others(one: State, other: State, user: User) -> ProofOnly<Bool>
    fails nothing {
  proved require differ_only_in_others_verdicts(one, other, user)
  claim result

  (keys, other_keys) = (access.own_keys(one, user), access.own_keys(other, user))
  proof same_members_sorted(keys, other_keys, (a, b) => a < b)
  prove every id: Text {
    if verdicts.own_verdicts_on(one, user, id) returns a {
      if verdicts.own_verdicts_on(other, user, id) returns b { identical(a, b) }
    }
  } by {
    own_verdicts_are_the_same(one, other, user, id)
  }

  same_reply(one, other, db => verdicts.mine(user, db))
}

pub fn ballot_hides_others(one: State, other: State, user: User, id: Text) -> ProofOnly<Bool>
    fails nothing {
  proved require differ_only_in_others_verdicts(one, other, user)
  claim result

  proof own_verdicts_are_the_same(one, other, user, id)
  same_reply(one, other, db => verdicts.ballot(user, db, id))
}

pub fn own_thread_hides_others(
  one: State,
  other: State,
  user: User,
  id: Text,
  version: Int,
) -> ProofOnly<Bool> fails nothing {
  proved require differ_only_in_others_verdicts(one, other, user)
  claim result

  proof own_verdicts_are_the_same(one, other, user, id)
  same_reply(one, other, db => own_conversations.thread(user, db, id, version))
}

pub fn own_count_hides_others(one: State, other: State, user: User) -> ProofOnly<Bool>
    fails nothing {
  proved require differ_only_in_others_verdicts(one, other, user)
  claim result

  (keys, other_keys) = (access.own_keys(one, user), access.own_keys(other, user))
  proof same_members_sorted(keys, other_keys, (a, b) => a < b)
  prove every key in keys {
    own_conversations.is_counted(one, user, key) == own_conversations.is_counted(other, user, key)
  } by {
    own_conversations_are_the_same(one, other, user, key.0, [key.1])
  }

  same_reply(one, other, db => own_conversations.unopened(user, db))
}

// ## The writers' queries, which say nothing of who gave each verdict

// Each article has had the same verdicts in both, but any of them may be from another reader, and
// readers may have opened other conversations.
spec fn differ_only_in_readers(one: State, other: State) -> Bool {
  identical(other, State {
    ..one,
    verdicts: other.verdicts,
    opened_by_readers: other.opened_by_readers,
  })
    and every id: Text {
      is_permutation(meaning.verdicts_on(one, id), meaning.verdicts_on(other, id))
    }
}

proof fn feedback_is_the_same(one: State, other: State, staff: Staff, id: Text) {
  require differ_only_in_readers(one, other)

  claim if access.feedback_on(one, staff, id) returns first {
    if access.feedback_on(other, staff, id) returns second { identical(first, second) }
  }
}

proof fn summary_is_the_same(one: State, other: State, staff: Staff, id: Text, version: Int) {
  require differ_only_in_readers(one, other)

  claim if ranking.summary(one, staff, id, version) returns first {
    if ranking.summary(other, staff, id, version) returns second { identical(first, second) }
  }

  feedback_is_the_same(one, other, staff, id)
}

proof fn history_is_the_same(one: State, other: State, id: Text, heard: Feedback) {
  require differ_only_in_feedback(one, other)

  claim if report.history(one, id, heard) returns first {
    if report.history(other, id, heard) returns second { identical(first, second) }
  }
}

pub fn complaints_are_anonymous(
  one: State,
  other: State,
  staff: Staff,
  id: Text,
  query: Query,
) -> ProofOnly<Bool> fails nothing {
  proved require differ_only_in_readers(one, other)
  claim result

  proof feedback_is_the_same(one, other, staff, id)
  same_reply(one, other, db => complaints.list(staff, db, id, query))
}

pub fn brief_is_anonymous(one: State, other: State, staff: Staff, id: Text) -> ProofOnly<Bool>
    fails nothing {
  proved require differ_only_in_readers(one, other)
  claim result

  proof feedback_is_the_same(one, other, staff, id)
  same_reply(one, other, db => writing.brief(staff, db, id))
}

pub fn comments_are_anonymous(
  one: State,
  other: State,
  staff: Staff,
  id: Text,
  reason: Reason,
) -> ProofOnly<Bool> fails nothing {
  proved require differ_only_in_readers(one, other)
  claim result

  proof feedback_is_the_same(one, other, staff, id)
  same_reply(one, other, db => writing.all_comments(staff, db, id, reason))
}

pub fn plan_is_anonymous(
  one: State,
  other: State,
  staff: Staff,
  id: Text,
  version: Int,
) -> ProofOnly<Bool> fails nothing {
  proved require differ_only_in_readers(one, other)
  claim result

  proof feedback_is_the_same(one, other, staff, id)
  same_reply(one, other, db => going_back.plan(staff, db, id, version))
}

pub fn report_is_anonymous(one: State, other: State, staff: Staff, id: Text) -> ProofOnly<Bool>
    fails nothing {
  proved require differ_only_in_readers(one, other)
  claim result

  proof feedback_is_the_same(one, other, staff, id)
  if one.articles.get(id) is some(article) {
    proof summary_is_the_same(one, other, staff, id, article.latest)
  }

  if outcome(() => access.feedback_on(one, staff, id)) is :replied(heard) {
    proof history_is_the_same(one, other, id, heard)
  }

  same_reply(one, other, db => report.overview(staff, db, id))
}

pub fn ranking_is_anonymous(one: State, other: State, staff: Staff) -> ProofOnly<Bool>
    fails nothing {
  proved require differ_only_in_readers(one, other)
  proved require staff.role >= Role.writer.rank()  // The server turns anyone else away first.
  claim result

  (published, also_published) = (access.published_articles(one), access.published_articles(other))
  prove identical(published, also_published)
  prove every id in published.keys() {
    if ranking.summary(one, staff, id, published[id].latest) returns a {
      if ranking.summary(other, staff, id, published[id].latest) returns b { identical(a, b) }
    }
  } by {
    summary_is_the_same(one, other, staff, id, published[id].latest)
  }

  same_reply(one, other, db => ranking.articles(staff, db))
}

pub fn conversations_are_anonymous(
  one: State,
  other: State,
  staff: Staff,
  id: Text,
) -> ProofOnly<Bool> fails nothing {
  proved require differ_only_in_readers(one, other)
  claim result

  proof feedback_is_the_same(one, other, staff, id)
  if outcome(() => access.feedback_on(one, staff, id)) is :replied(heard) {
    prove identical(
      conversations.listed(one, staff, id, heard),
      conversations.listed(other, staff, id, heard),
    )
  }

  same_reply(one, other, db => conversations.list(staff, db, id))
}

pub fn thread_is_anonymous(
  one: State,
  other: State,
  staff: Staff,
  key: NumberedKey,
) -> ProofOnly<Bool> fails nothing {
  proved require differ_only_in_readers(one, other)
  claim result

  proof feedback_is_the_same(one, other, staff, key.0)
  same_reply(one, other, db => conversations.thread(staff, db, key.0, key.1, key.2))
}

pub fn waiting_is_anonymous(one: State, other: State, staff: Staff) -> ProofOnly<Bool>
    fails nothing {
  proved require differ_only_in_readers(one, other)
  claim result

  same_reply(one, other, db => conversations.waiting(staff, db))
}
