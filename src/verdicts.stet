// A reader's own verdicts: giving one, withdrawing one, and seeing what became of it.
import calls { Seen }
import server/backend { Tx, User }
import server/private_rows { Private }
import ./access
import ./cures { Rewrite }
import ./meaning
import ./state { Answer, State, Verdict, VerdictKey }

pub type Comment = state.Comment

// How long a replaced version still takes verdicts, from the people who had it open.
const grace_period = 24h

spec fn may_rate(db: State, reader_id: Text, id: Text, version: Int, now: Moment) -> Bool {
  article = db.articles.row(id) else return false
  if article.is_archived or db.versions.row((id, version)) is none { return false }
  if meaning.has_saved_a_version(db, id, reader_id) { return false }
  if version >= article.latest { return version == article.latest }

  is_their_first = db.verdicts.row((id, version, reader_id)) is none
  is_their_first and db.versions.row((id, version + 1)) is some(next) and now <= next.saved_at + 24h
}

// `version` is the one that the reader has on screen. A second verdict on it replaces their first,
// even if that was withdrawn.
export mutation give(
  _: User,
  edit db: State,
  edit tx: Tx,
  article_id: Text,
  version: Int,
  answer: Answer,
  comment: Comment,
) {
  claim succeeds == may_rate(old db, tx.user_id, article_id, version, tx.now)

  // It's saved as it was sent, and no other verdict is touched. This compares the whole record,
  // since privacy.stet lets writers see any of it, so it mustn't gain anything about its reader.
  spec own_key = (article_id, version, (old tx).user_id)
  spec own_number = meaning.verdict_at(old db, own_key)?.number
    else ((old db).verdicts.count_in(:under((article_id, version))) + 1)
  claim if succeeds {
    db.articles.row(article_id) is some(rated)
      and version <= rated.latest
      and meaning.verdict_at(db, own_key) == Verdict {
        answer,
        comment,
        version,
        given_during: rated.latest,
        given_at: tx.now,
        number: own_number,
      }
  }

  claim db.verdicts.differs_only_at(old db.verdicts, own_key)

  article = access.article_to_rate(db, tx.user_id, article_id, version)
  key = (article_id, version, tx.user_id)
  if version < article.latest {
    if db.verdicts.has(key) {
      fail calls.forbidden("That version has been replaced, so your verdict on it can't change.")
    }

    if tx.now > db.version(article_id, version + 1).saved_at + grace_period {
      fail calls.forbidden("That version was replaced over a day ago. Please rate the new one.")
    }
  }

  number = access.callers_verdict(db, tx, article_id, version)?.number
    else (db.verdicts.count_under((article_id, version)) + 1)
  verdict = Verdict {
    answer,
    comment,
    version,
    given_during: article.latest,
    given_at: tx.now,
    number,
  }

  db.verdicts.put(key, Private(tx.user_id, verdict))
}

spec fn may_withdraw(db: State, reader_id: Text, seen: Said) -> Bool {
  verdict = meaning.verdict_at(db, (seen.article_id, seen.version, reader_id)) else return false
  meaning.is_published(db, seen.article_id)
    and not meaning.has_saved_a_version(db, seen.article_id, reader_id)
    and (verdict.answer, verdict.comment) == (seen.answer, seen.comment)
    and verdict.answer is :failed(reason)
    and meaning.stands(db, seen.article_id, verdict, reason)
}

// A verdict as its reader saw it, so that they can't withdraw one that they've since given
// elsewhere.
pub data Said { key article_id: Text, key version: Int, answer: Answer, comment: Text }

export mutation withdraw(_: User, edit db: State, edit tx: Tx, seen: Seen<Said>) {
  claim succeeds == may_withdraw(old db, tx.user_id, seen.value)

  // The rest of the verdict stays, and no other is touched.
  spec own_key = (seen.value.article_id, seen.value.version, (old tx).user_id)
  claim if succeeds {
    meaning.verdict_at(old db, own_key) is some(was)
      and meaning.verdict_at(db, own_key) == Verdict { ..was, is_withdrawn: true }
  }

  claim db.verdicts.differs_only_at(old db.verdicts, own_key)

  Said { article_id, version, .. } = seen.value
  verdict = access.verdict_to_withdraw(db, tx, article_id, version)
  seen.check_unchanged(Said {
    article_id,
    version,
    answer: verdict.answer,
    comment: verdict.comment,
  })

  if not is_standing(verdict, db.rewrites(article_id)) {
    fail calls.forbidden("Only a complaint that's still standing can be withdrawn.")
  }

  withdrawn = Verdict { ..verdict, is_withdrawn: true }
  db.verdicts.put((article_id, version, tx.user_id), Private(tx.user_id, withdrawn))
}

fn is_standing(verdict: Verdict, rewrites: [Rewrite]) -> Bool {
  verdict.complaint() is some(it) and cures.is_standing(it, rewrites)
}

pub data OwnVerdict {
  article_id: Text,
  title: Text,  // as it was in the version that they read
  version: Int,
  answer: Answer,
  comment: Text,
  given_at: Moment,
  set_aside_by: Int?,
  is_withdrawn: Bool,
  can_withdraw: Bool,
  has_conversation: Bool,
  has_unopened: Bool,  // It has a writer's message that they haven't opened.
  // They could rate its cure, and have rated neither that nor a later version.
  awaits_verdict: Bool,
  is_archived: Bool,
}

// Gives those that the navigation counts first, and otherwise the newest first.
export query mine(user: User, db: State) -> List<OwnVerdict> {
  articles = articles_in(access.own_keys(db, user))
  newest_first(articles.map(id => own_verdicts_on(db, user, id)))
    .sorted_by(it => it.is_archived or not it.has_unopened)
}

fn newest_first(take by_article: List<List<OwnVerdict>>) -> List<OwnVerdict> {
  var found = List<OwnVerdict>()
  for given in take by_article { found.append(given) }
  found.sorted_by(verdict => verdict.given_at).reversed()
}

fn articles_in(keys: [VerdictKey]) -> List<Text> { Set.of(keys.map(key => key.0)).keys() }

// What the rating form needs to know about its user. `verdicts` has the oldest version first.
pub data Ballot { verdicts: List<OwnVerdict>, is_own_article: Bool }

// Gives none to a visitor.
export query ballot(user: User?, db: State, article_id: Text) -> Ballot? by anyone {
  reader = try user
  _ = access.published_article(db, article_id)
  Ballot {
    verdicts: own_verdicts_on(db, reader, article_id),
    is_own_article: access.wrote(db, reader.id, article_id),
  }
}

pub fn own_verdicts_on(db: State, user: User, article_id: Str) -> List<OwnVerdict> {
  // An article's writers aren't invited to rate it.
  claim if meaning.has_saved_a_version(db, article_id, user.id) {
    every verdict in result { not verdict.awaits_verdict }
  }

  // Nobody is asked about a cure once they've rated it or a later version.
  claim every asked in result {
    if asked.awaits_verdict {
      asked.set_aside_by is some(cure) and every other in result { other.version < cure }
    }
  }

  article = db.articles.get(article_id) else panic("an article is never removed")
  rewrites = db.rewrites(article_id)
  given = access.own_verdicts(db, user, article_id, rewrites.map(it => it.number))
  may_act = not article.is_archived and not access.wrote(db, user.id, article_id)

  given.map(verdict => {
    set_aside_by = if verdict.complaint() is some(it) {
      cures.set_aside_by(it, rewrites)
    } else {
      none
    }

    OwnVerdict {
      article_id,
      title: db.version(article_id, verdict.version).content.title,
      version: verdict.version,
      answer: verdict.answer,
      comment: verdict.comment,
      given_at: verdict.given_at,
      set_aside_by,
      is_withdrawn: verdict.is_withdrawn,
      can_withdraw: may_act and is_standing(verdict, rewrites),
      awaits_verdict: may_act and set_aside_by is some(cure) and given.all(it => it.version < cure),
      has_conversation: db.conversations.has((article_id, verdict.version, verdict.number)),
      has_unopened: access.has_unopened(db, article_id, verdict),
      is_archived: article.is_archived,
    }
  })
}
