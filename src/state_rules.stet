// The rules that every change to the tables has to keep. `State.rules` in state.stet lists them.
// They repeat what the mutations check on purpose, so that one slip can't get past both.
part of state

fn is_by_writer(tx: saved_state.Tx) -> Bool { tx.role >= Role.writer.rank() }

// ## Names

fn names_are_own(before: State, after: State, tx: saved_state.Tx) -> Bool {
  after.names.all_changes(before.names, (member_id, _, _) => member_id == tx.user_id)
    or tx.role >= Role.admin.rank()
}

// ## Articles

fn versions_are_fixed(before: State, after: State) -> Bool {
  after.versions.all_old_rows(before.versions, _ => false)
}

fn articles_are_by_writers(before: State, after: State, tx: saved_state.Tx) -> Bool {
  after.articles.all_changes(before.articles, (_, _, _) => is_by_writer(tx))
    and after.versions.all_changes(before.versions, (_, _, version) => {
      is_by_writer(tx) and version?.author_id == tx.user_id
    })
}

fn versions_come_in_order(before: State, after: State) -> Bool {
  steps_by_one = after.articles.all_changes(before.articles, (id, was, now) => {
    article = now else return false
    article.latest == was?.latest
      or (article.latest - 1 == (was?.latest else 0) and after.versions.has((id, article.latest)))
  })

  steps_by_one and after.versions.all_changes(before.versions, ((id, number), _, _) => {
    after.articles.get(id)?.latest == number
  })
}

fn rewrites_change_enough(before: State, after: State) -> Bool {
  after.versions.all_changes(before.versions, ((id, number), _, saved) => {
    version = saved else return true
    if not before.articles.has(id) { return version.cures.is_empty() }
    previous = after.versions.get((id, number - 1)) else return false
    (was, now) = (previous.content, version.content)
    if version.cures.is_empty() { now != was } else { not now.has_same_words(was) }
  })
}

fn archive_is_closed(before: State, after: State) -> Bool {
  none_is_rated = all_verdict_changes_but_numbering(before, after, ((id, _, _), _, _) => {
    not before.is_archived(id) and not after.is_archived(id)
  })

  none_is_rated
    and after.versions.all_changes(before.versions, ((id, _), _, _) => not before.is_archived(id))
}

// ## Verdicts

fn verdicts_are_own(before: State, after: State, tx: saved_state.Tx) -> Bool {
  all_verdict_changes_but_numbering(before, after, ((_, _, reader_id), _, now) => {
    reader_id == tx.user_id and now?.owner == tx.user_id
  })
}

fn authors_never_rate(before: State, after: State) -> Bool {
  all_verdict_changes_but_numbering(before, after, ((id, version, reader_id), _, _) => {
    after.versions.has((id, version)) and not after.has_version_by(id, reader_id)
  })
}

fn past_verdicts_are_fixed(before: State, after: State) -> Bool {
  all_verdict_changes_but_numbering(before, after, ((id, version, _), was, now) => {
    was is none or after.articles.get(id)?.latest == version or is_withdrawal(was, now)
  })
}

fn withdrawals_were_standing(before: State, after: State) -> Bool {
  all_verdict_changes_but_numbering(before, after, ((id, _, _), was, now) => {
    if verdict_in(now)?.is_withdrawn != true { return true }
    complaint = verdict_in(was)?.complaint() else return false
    is_withdrawal(was, now) and cures.is_standing(complaint, after.rewrites(id))
  })
}

// Which complaints are set aside, and which are failed cures, depends on these two numbers.
fn verdicts_are_dated(before: State, after: State) -> Bool {
  all_verdict_changes_but_numbering(before, after, ((id, version, reader_id), was, now) => {
    if is_withdrawal(was, now) { return true }
    verdict = (now else return true).read(private_rows.read_as(reader_id)) else return false
    verdict.version == version and after.articles.get(id)?.latest == verdict.given_during
  })
}

fn verdicts_are_in_time(before: State, after: State, tx: saved_state.Tx) -> Bool {
  all_verdict_changes_but_numbering(before, after, ((id, version, _), was, now) => {
    if version >= (after.articles.get(id)?.latest else 0) or is_withdrawal(was, now) { return true }
    after.versions.get((id, version + 1)) is some(next) and tx.now <= next.saved_at + 24h
  })
}

fn numbers_are_fixed(before: State, after: State) -> Bool {
  after.verdicts.all_changes(before.verdicts, (_, was, now) => {
    number = verdict_in(was)?.number else 0
    number == 0 or verdict_in(now)?.number == number
  })
}

// Tests each verdict that has changed, unless numbering.stet has only given it its number.
fn all_verdict_changes_but_numbering(
  before: State,
  after: State,
  rule: pure fn(VerdictKey, Private<Verdict>?, Private<Verdict>?) -> Bool,
) -> Bool {
  after.verdicts.all_changes(before.verdicts, (key, was, now) => {
    is_numbering(was, now) or rule(key, was, now)
  })
}

// True if an edit gives a verdict its first number, and leaves the rest of it as it was.
pub fn is_numbering(was: Private<Verdict>?, now: Private<Verdict>?) -> Bool {
  verdict_in(now) is some(numbered)
    and verdict_in(was) == Verdict { ..numbered, number: 0 }
    and was?.owner == now?.owner
}

// True if an edit withdraws a verdict, and leaves the rest of it as it was.
fn is_withdrawal(was: Private<Verdict>?, now: Private<Verdict>?) -> Bool {
  verdict_in(was) is some(given) and verdict_in(now) == Verdict { ..given, is_withdrawn: true }
}

// ## Conversations

fn conversations_only_grow(before: State, after: State) -> Bool {
  after.conversations.all_changes(before.conversations, (_, was, now) => {
    later = now else return false
    earlier = was else return later.messages.size == 1
    later.grounds == earlier.grounds
      and later.messages.size == earlier.messages.size + 1
      and later.messages[..earlier.messages.size] == earlier.messages
  })
}

fn messages_are_by_a_party(before: State, after: State, tx: saved_state.Tx) -> Bool {
  after.conversations.all_changes(before.conversations, (key, was, now) => {
    message = (now else return true).messages.last() else return true
    message.sent_at == tx.now and match message.sender {
      :writer(writer_id) => is_by_writer(tx) and writer_id == tx.user_id
      :reader => was is not none and after.was_given_by(key, tx.user_id)
    }
  })
}

fn messages_need_a_published_article(before: State, after: State) -> Bool {
  after.conversations.all_changes(before.conversations, ((id, _, _), _, _) => {
    after.articles.get(id)?.is_archived == false
  })
}

// Every count, flag and outcome is worked out from the verdicts, the versions and the articles.
fn messages_change_no_figure(before: State, after: State) -> Bool {
  after.conversations.all_changes(before.conversations, (_, _, _) => false)
    or (after.verdicts.all_changes(before.verdicts, (_, _, _) => false)
      and after.versions.all_changes(before.versions, (_, _, _) => false)
      and after.articles.all_changes(before.articles, (_, _, _) => false))
}

fn each_side_opens_its_own(before: State, after: State, tx: saved_state.Tx) -> Bool {
  after.opened_by_writers.all_changes(before.opened_by_writers, (_, _, _) => is_by_writer(tx))
    and after.opened_by_readers.all_changes(before.opened_by_readers, (key, _, _) => {
      after.was_given_by(key, tx.user_id)
    })
}

fn State.was_given_by(self, key: NumberedKey, user_id: Str) -> Bool {
  (id, version, number) = key
  verdict_in(@verdicts.get((id, version, user_id)))?.number == number
}
