// Lemmas that tie what feedback.stet counts in its lists to what meaning.stet says of the tables.
import ../share/reasons { Reason }
import ./cures { Rewrite }
import ./feedback { Feedback, Ledger }
import ./meaning
import ./state { State, Verdict, VerdictKey }

pub proof fn tallies_agree(db: State, id: Text, heard: Feedback) {
  require meaning.is_feedback_on(db, id, heard)

  claim every reason: Reason {
    heard.tally(reason).standing == meaning.standing(db, id, reason)
      and heard.tally(reason).raised_again == meaning.raised_again(db, id, reason)
  } by {
    tally_agrees(db, id, heard, reason)
  }
}

proof fn tally_agrees(db: State, id: Text, heard: Feedback, reason: Reason) {
  require meaning.is_feedback_on(db, id, heard)

  claim heard.tally(reason).standing == meaning.standing(db, id, reason)
  claim heard.tally(reason).raised_again == meaning.raised_again(db, id, reason)

  prove every it in heard.verdicts {
    if it.answer == :failed(reason) {
      cures.is_standing(it.as_complaint(reason), heard.rewrites)
        == meaning.stands(db, id, it, reason)
    }
  }

  prove every it in heard.verdicts {
    (cures.failed_cure(it.as_complaint(reason), heard.rewrites) is not none)
      == (not it.is_withdrawn and meaning.follows_a_cure(db, id, it, reason))
  }
}

pub proof fn score_agrees(db: State, id: Text, heard: Feedback, version: Int) {
  require meaning.is_feedback_on(db, id, heard)

  claim meaning.is_score_of(db, id, version, heard.score(version))
}

proof fn cures_agree(
  db: State,
  id: Text,
  rewrites: [Rewrite],
  verdict: Verdict,
  reason: Reason,
  cure: Int,
) {
  require meaning.are_rewrites_of(db, id, rewrites)

  spec complaint = verdict.as_complaint(reason)
  claim (cures.set_aside_by(complaint, rewrites) == cure)
    == meaning.is_next_cure(db, id, verdict, reason, cure)
  claim (cures.failed_cure(complaint, rewrites) == cure)
    == meaning.tests_cure(db, id, verdict, reason, cure)
}

pub proof fn result_agrees(db: State, id: Text, heard: Feedback, ledger: Ledger, version: Int) {
  require meaning.is_feedback_on(db, id, heard) and ledger.adds_up(heard, version)

  spec reason = ledger.reason
  claim meaning.is_true_result(db, id, ledger.cure_result(version))

  prove every it in heard.verdicts {
    (cures.set_aside_by(it.as_complaint(reason), heard.rewrites) == version)
        == meaning.is_next_cure(db, id, it, reason, version)
      and (cures.failed_cure(it.as_complaint(reason), heard.rewrites) == version)
        == meaning.tests_cure(db, id, it, reason, version)
  } by {
    cures_agree(db, id, heard.rewrites, it, reason, version)
  }

  spec counted = ledger.cure_result(version)
  prove counted.set_aside == heard.verdicts.count(
    it => it.answer == :failed(reason) and meaning.is_next_cure(db, id, it, reason, version)
  )
  prove counted.raised_again == heard.verdicts.count(
    it => it.answer == :failed(reason) and meaning.tests_cure(db, id, it, reason, version)
  )
  prove counted.verdicts
    == heard.verdicts.count(it => meaning.tests_cure(db, id, it, reason, version))
}

pub proof fn saved_verdict_is_listed(db: State, key: VerdictKey, verdict: Verdict) {
  require meaning.verdict_at(db, key) == verdict

  claim meaning.verdicts_on(db, key.0).has(verdict)
}

pub proof fn listed_verdict_is_saved(db: State, id: Text, verdict: Verdict) {
  require meaning.verdicts_on(db, id).has(verdict)

  claim any key: VerdictKey { key.0 == id and meaning.verdict_at(db, key) == verdict }

  prove any row in db.verdicts.entries().filter(it => it.0.0 == id) {
    meaning.verdict_in(row.1) == verdict
  }
}
