// An article's complaints, one by one, for its writers. None says who made it.
import fields
import text_search
import extra/data_table { Query, ServerPage }
import server/backend { Staff }
import ../share/reasons { Reason }
import ./access
import ./cures { Rewrite }
import ./feedback { Feedback }
import ./state { State, Verdict }

pub type Status = standing | set_aside | withdrawn

pub data ListedComplaint {
  number: Int,  // among its version's verdicts
  reason: Reason,
  comment: Text,
  version: Int,
  given_at: Moment,
  is_late: Bool,  // Its version had already been replaced.
  status: Status,
  set_aside_by: Int?,
  failed_cure: Int?,
  has_conversation: Bool,
}

pub ListedComplaint is fields.Fields

export query list(staff: Staff, db: State, id: Text, query: Query) -> ServerPage<ListedComplaint> {
  heard = access.feedback_on(db, staff, id)
  page = query.page_of(matching(heard, query))
  rows = all_listed(db, id, page.rows, heard.rewrites)
  ServerPage { rows, total: page.total, query: page.query }
}

// The complaints that the query asks for, in the order that it asks for.
fn matching(heard: Feedback, query: Query) -> List<Verdict> {
  (reasons, statuses) = (query.filter_values("reason"), query.filter_values("status"))
  words = query.search_words()
  var found = heard.verdicts.filter(verdict => {
    complaint = verdict.complaint() else return false
    status = status_of(complaint.is_withdrawn, cures.set_aside_by(complaint, heard.rewrites))
    (reasons.is_empty() or reasons.has(complaint.reason.name))
      and (statuses.is_empty() or statuses.has(status.name))
      and words.all(word => text_search.contains(verdict.comment, word))
  })

  order = query.order("-given_at")  // Feedback already has the oldest first.
  if order.field == "version" { found.sort_by(it => it.version) }
  if order.is_descending { found.reverse() }
  found
}

// privacy.stet can only follow `list` if this is a function of its own.
fn all_listed(
  db: State,
  id: Str,
  verdicts: [Verdict],
  rewrites: [Rewrite],
) -> List<ListedComplaint> {
  verdicts.filter_map(verdict => listed(db, id, verdict, rewrites))
}

// Gives none if the verdict says that the article helped.
pub fn listed(db: State, id: Str, verdict: Verdict, rewrites: [Rewrite]) -> ListedComplaint? {
  complaint = try verdict.complaint()
  set_aside_by = cures.set_aside_by(complaint, rewrites)
  ListedComplaint {
    number: verdict.number,
    reason: complaint.reason,
    comment: verdict.comment,
    version: verdict.version,
    given_at: verdict.given_at,
    is_late: verdict.version < verdict.given_during,
    status: status_of(complaint.is_withdrawn, set_aside_by),
    set_aside_by,
    failed_cure: cures.failed_cure(complaint, rewrites),
    has_conversation: db.conversations.has((id, verdict.version, verdict.number)),
  }
}

table status_of(is_withdrawn: Bool, set_aside_by: Int?) -> Status {
  true | _    => :withdrawn
  _    | none => :standing
  _    | _    => :set_aside
}
