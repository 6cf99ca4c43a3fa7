// An article's complaints, one by one, for its writers. None says who made it.
import fields
import text_search
import extra/data_table { Query, ServerPage }
import server/backend { Staff }
import ../share/reasons { Reason }
import ./access
import ./cures
import ./cures { Rewrite }
import ./feedback { Feedback }
import ./state { State, Verdict }

pub type Status = standing | set_aside | withdrawn

pub data ListedComplaint {
  number: Int,  // among its version's verdicts
  reason: Reason,
  comment: Text,
  version: Int,
  given_at: Moment,
  is_late: Bool,  // Its version had already been replaced.
  status: Status,
  set_aside_by: Int?,
  failed_cure: Int?,
  has_conversation: Bool,
}

pub ListedComplaint is fields.Fields

export query list(staff: Staff, db: State, id: Text, query: Query) -> ServerPage<ListedComplaint> {
  page = page_of(access.feedback_on(db, staff, id), query)
  rows = page.rows.map(it => ListedComplaint {
    ..it,
    has_conversation: db.conversations.has((id, it.version, it.number)),
  })

  ServerPage { ..page, rows }
}

fn page_of(heard: Feedback, query: Query) -> ServerPage<ListedComplaint> {
  (reasons, statuses) = (query.filter_values("reason"), query.filter_values("status"))
  words = query.search_words()
  var found = oldest_first(heard)
  found.retain(it => reasons.is_empty() or reasons.has(it.reason.name))
  found.retain(it => statuses.is_empty() or statuses.has(it.status.name))
  found.retain(it => words.all(word => text_search.contains(it.comment, word)))

  order = query.order("-given_at")
  if order.field == "version" { found.sort_by(it => it.version) }
  if order.is_descending { found.reverse() }
  query.page_of(found)
}

// This leaves `has_conversation` false, so that `list` can look it up for just one page.
fn oldest_first(heard: Feedback) -> List<ListedComplaint> {
  heard.verdicts.filter_map(verdict => listed(verdict, heard.rewrites, false))
}

pub fn listed(verdict: Verdict, rewrites: [Rewrite], has_conversation: Bool) -> ListedComplaint? {
  complaint = try verdict.complaint()
  set_aside_by = cures.set_aside_by(complaint, rewrites)
  ListedComplaint {
    number: verdict.number,
    reason: complaint.reason,
    comment: verdict.comment,
    version: verdict.version,
    given_at: verdict.given_at,
    is_late: verdict.version < verdict.given_during,
    status: status_of(complaint.is_withdrawn, set_aside_by),
    set_aside_by,
    failed_cure: cures.failed_cure(complaint, rewrites),
    has_conversation,
  }
}

table status_of(is_withdrawn: Bool, set_aside_by: Int?) -> Status {
  true | _    => :withdrawn
  _    | none => :standing
  _    | _    => :set_aside
}
