// Adds up what readers have said about one article. cures.stet decides what each complaint counts
// as.
import ../share/reasons { Reason }
import ./cures { Complaint, Rewrite }
import ./state { Answer, Verdict }

// Nothing in here says who gave a verdict.
pub data Feedback { rewrites: List<Rewrite>, verdicts: List<Verdict> }

// The key has every field of a verdict, since any that tied would stay in the order that they came
// in, which is that of their readers' ids.
pub fn oldest_first(verdicts: [Verdict]) -> List<Verdict> {
  verdicts.sorted_by(
    it => (it.given_at, it.given_during, it.version, sort_key(it.answer), it.comment[..])
  )
}

fn sort_key(answer: Answer) -> Int {
  match answer {
    :helpful => -1
    :failed(reason) => Int(reason)
  }
}

// Nothing is left of the order that the verdicts were stored in.
pub proof fn stored_order_is_lost(one: [Verdict], other: [Verdict]) {
  require is_permutation(one, other)

  claim identical(oldest_first(one), oldest_first(other))
}

pub fn Feedback.complaints(self) -> List<Complaint> {
  @verdicts.filter_map(verdict => verdict.complaint())
}

// A reason's standing complaints. It's flagged if any of them were raised again after a cure.
pub data Tally { key reason: Reason, standing: Int, raised_again: Int }

// Has the reasons with standing complaints, commonest first.
pub fn Feedback.tallies(self) -> List<Tally> {
  complaints = @complaints()
  all = Reason.all.map(reason => tally(reason, complaints, @rewrites))
  all.filter(it => it.standing > 0).sorted_by(it => -it.standing)
}

fn tally(reason: Reason, complaints: [Complaint], rewrites: [Rewrite]) -> Tally {
  Tally {
    reason,
    standing: complaints.count(it => it.reason == reason and cures.is_standing(it, rewrites)),
    raised_again: complaints.count(it => it.reason == reason and cures.raises_flag(it, rewrites)),
  }
}

// How many verdicts a version has had, and how many of them said that it helped.
pub data Score { helpful: Int, verdicts: Int }

pub fn Feedback.score(self, version: Int) -> Score {
  Score {
    helpful: @verdicts.count(it => it.version == version and it.answer == :helpful),
    verdicts: @verdicts.count(it => it.version == version),
  }
}

// How one tick has turned out. `verdicts` counts those that could have raised its reason again,
// which are the ones on its version and later ones, until the reason was next ticked.
pub data CureResult {
  key reason: Reason,
  version: Int,
  set_aside: Int,
  raised_again: Int,
  verdicts: Int,
}

pub fn Feedback.cure_result(self, version: Int, reason: Reason) -> CureResult {
  complaints = @complaints().filter(it => it.reason == reason)
  CureResult {
    reason,
    version,
    set_aside: complaints.count(it => cures.set_aside_by(it, @rewrites) == version),
    raised_again: complaints.count(it => cures.failed_cure(it, @rewrites) == version),
    verdicts: @verdicts.count(it => {
      had_they_complained = Complaint { reason, version: it.version, given_during: it.given_during }
      cures.failed_cure(had_they_complained, @rewrites) == version
    }),
  }
}
