// Adds up what readers have said about one article. cures.stet decides what each complaint counts
// as.
import ../share/reasons { Reason }
import ./cures { Rewrite }
import ./state { Answer, Verdict }

// Nothing in here says who gave a verdict.
pub data Feedback { rewrites: List<Rewrite>, verdicts: List<Verdict> }

// The key has every field of a verdict, since any that tied would stay in the order that they came
// in, which is that of their readers' ids.
pub fn oldest_first(verdicts: [Verdict]) -> List<Verdict> {
  verdicts.sorted_by(
    it => (
      it.given_at,
      it.given_during,
      it.version,
      sort_key(it.answer),
      it.comment[..],
      it.is_withdrawn,
      it.number,
    )
  )
}

fn sort_key(answer: Answer) -> Int {
  match answer {
    :helpful => -1
    :failed(reason) => Int(reason)
  }
}

// Nothing is left of the order that the verdicts were stored in.
pub proof fn stored_order_is_lost(one: [Verdict], other: [Verdict]) {
  require is_permutation(one, other)

  claim identical(oldest_first(one), oldest_first(other))
}

// A reason's standing complaints. It's flagged if any of them were raised again after a cure.
pub data Tally { key reason: Reason, standing: Int, raised_again: Int }

pub fn Feedback.tally(self, reason: Reason) -> Tally {
  // The counts are those of the whole history.
  claim result.standing == @verdicts.count(
    it => it.answer == :failed(reason) and cures.is_standing(it.as_complaint(reason), @rewrites)
  )
  claim result.raised_again == @verdicts.count(
    it => it.answer == :failed(reason) and cures.raises_flag(it.as_complaint(reason), @rewrites)
  )

  ticking = @rewrites_ticking(reason)
  Tally {
    reason,
    standing: @verdicts.count(
      it => it.answer == :failed(reason) and cures.is_standing(it.as_complaint(reason), ticking)
    ),
    raised_again: @verdicts.count(
      it => it.answer == :failed(reason) and cures.raises_flag(it.as_complaint(reason), ticking)
    ),
  }
}

// The comments of a reason's standing complaints, newest first and without the blank ones.
pub fn Feedback.standing_comments(self, reason: Reason) -> List<Text> {
  ticking = @rewrites_ticking(reason)
  found = @verdicts.filter_map(it => {
    if it.answer != :failed(reason) or it.comment.is_blank() { return none }
    if cures.is_standing(it.as_complaint(reason), ticking) { Text(it.comment) } else { none }
  })

  found.reversed()
}

// No other rewrite affects a complaint with this reason, and a long history may have few of these.
fn Feedback.rewrites_ticking(self, reason: Reason) -> List<Rewrite> {
  claim every it: Verdict {
    complaint = it.as_complaint(reason)
    cures.is_standing(complaint, result) == cures.is_standing(complaint, @rewrites)
      and cures.raises_flag(complaint, result) == cures.raises_flag(complaint, @rewrites)
  }

  @rewrites.filter(it => it.cures.has(reason))
}

// Has the reasons with standing complaints, commonest first.
pub fn Feedback.tallies(self) -> List<Tally> {
  claim result.all_distinct(it => it.reason)
  claim every it in result { it == @tally(it.reason) and it.standing > 0 }
  claim every reason: Reason { result.has(@tally(reason)) or @tally(reason).standing == 0 }
  claim result.sum(it => it.standing) == Reason.all.sum(reason => @tally(reason).standing)
  claim result.count(it => it.raised_again > 0)
    == Reason.all.count(reason => @tally(reason).raised_again > 0)

  commonest_first(Reason.all.map(reason => @tally(reason)))
}

fn commonest_first(all: [Tally]) -> List<Tally> {
  proved require every it in all { 0 <= it.raised_again <= it.standing }
  claim every it in result { all.has(it) and it.standing > 0 }
  claim every it in all { result.has(it) or it.standing == 0 }
  claim if all.all_distinct(it => it.reason) { result.all_distinct(it => it.reason) }
  claim result.sum(it => it.standing) == all.sum(it => it.standing)
  claim result.count(it => it.raised_again > 0) == all.count(it => it.raised_again > 0)

  all.filter(it => it.standing > 0).sorted_by(it => -it.standing)
}

// How many verdicts a version has had, and how many of them said that it helped.
pub data Score { helpful: Int, verdicts: Int }

pub fn Feedback.score(self, version: Int) -> Score {
  Score {
    helpful: @verdicts.count(it => it.version == version and it.answer == :helpful),
    verdicts: @verdicts.count(it => it.version == version),
  }
}

pub type CureOutcome = untested | too_early | held | raised_again

table outcome_of(verdicts: Size, raised_again: Size) -> CureOutcome {
  0     | 0 => :untested
  1..=4 | 0 => :too_early
  _     | 0 => :held
  _     | _ => :raised_again
}

// How one tick has turned out. `verdicts` counts those that could have raised its reason again,
// which are the ones on its version and later ones, until the reason was next ticked.
pub data CureResult {
  key reason: Reason,
  version: Int,
  set_aside: Int,
  raised_again: Int,
  verdicts: Int,
  outcome: CureOutcome,
}

// The figures for all the ticks of one reason, by version. Each verdict is traced to its cures
// once, and not once for each tick, since an article may have a thousand of those.
pub data Ledger {
  reason: Reason,
  set_aside: Map<Int, Size>,
  raised_again: Map<Int, Size>,
  verdicts: Map<Int, Size>,
}

pub spec fn Ledger.adds_up(self, heard: Feedback, version: Int) -> Bool {
  (reason, given, rewrites) = (@reason, heard.verdicts, heard.rewrites)
  set_aside = given.count(
    it => it.answer == :failed(reason)
      and cures.set_aside_by(it.as_complaint(reason), rewrites) == version
  )
  raised_again = given.count(
    it => it.answer == :failed(reason)
      and cures.failed_cure(it.as_complaint(reason), rewrites) == version
  )
  verdicts = given.count(it => cures.failed_cure(it.as_complaint(reason), rewrites) == version)
  (@set_aside.get(version) else 0) == set_aside
    and (@raised_again.get(version) else 0) == raised_again
    and (@verdicts.get(version) else 0) == verdicts
}

pub fn Feedback.ledger(self, reason: Reason) -> Ledger {
  claim result.reason == reason
  claim every version: Int { result.adds_up(self, version) }

  Ledger {
    reason,
    set_aside: counts_by(@verdicts, it => {
      if it.answer != :failed(reason) { return none }
      cures.set_aside_by(it.as_complaint(reason), @rewrites)
    }),
    raised_again: counts_by(@verdicts, it => {
      if it.answer != :failed(reason) { return none }
      cures.failed_cure(it.as_complaint(reason), @rewrites)
    }),
    verdicts: counts_by(@verdicts, it => cures.failed_cure(it.as_complaint(reason), @rewrites)),
  }
}

fn counts_by(verdicts: [Verdict], cure_of: pure fn(Verdict) -> Int?) -> Map<Int, Size> {
  claim every cure: Int {
    (result.get(cure) else 0) == verdicts.count(it => cure_of(it) == cure)
  }

  var counts = Map<Int, Size>()
  for verdict in verdicts {
    if cure_of(verdict) is some(cure) { counts.get_or_insert(cure, 0) += 1 }
  }

  counts
}

pub fn Ledger.cure_result(self, version: Int) -> CureResult {
  set_aside = @set_aside.get(version) else 0
  raised_again = @raised_again.get(version) else 0
  verdicts = @verdicts.get(version) else 0
  outcome = outcome_of(verdicts, raised_again)
  CureResult { reason: @reason, version, set_aside, raised_again, verdicts, outcome }
}
