// The small parts of a complaint that several screens show.
import ../../src/complaints { ListedComplaint }
import ../../src/state { Grounds }
import ../../src/verdicts { OwnVerdict }

// Draws nothing if the comment is blank.
pub view QuotedComment(comment: Str) {
  if not comment.is_blank() { <q class="comment">{comment}</q> }
}

pub view Withdrawn() { <span class="status muted">"Withdrawn"</span> }

// What has become of a complaint, in the writers' words.
pub view Fate(complaint: ListedComplaint) {
  if complaint.status is :withdrawn {
    <Withdrawn/>
  } else if complaint.set_aside_by is some(cure) {
    <span class="status muted">"Set aside by version {cure}"</span>
  } else if complaint.failed_cure is some(cure) {
    <span class="status danger">"Raised again, despite version {cure}"</span>
  } else if complaint.is_late {
    <span class="status warning">"Standing, sent after a rewrite"</span>
  } else {
    <span class="status warning">"Standing"</span>
  }
}

// Where writers read a complaint and its conversation, which is ConversationScreen.
pub fn complaint_address(article_id: Str, version: Int, number: Int) -> Href {
  "/ranking/{article_id}/complaints/{version}/{number}"
}

// What a verdict says now, from the writers' copy or from its reader's. Each gives none if it says
// that the article helped.
pub fn grounds_for_writer(complaint: ListedComplaint?) -> Grounds? {
  complaint.map(it => Grounds { reason: it.reason, comment: it.comment })
}

pub fn grounds_for_reader(verdict: OwnVerdict) -> Grounds? {
  :failed(reason) = verdict.answer else return none
  Grounds { reason, comment: verdict.comment }
}
