// What an article's rewrites do to its complaints. None of this is saved. It's worked out from the
// verdicts and the versions, so setting a complaint aside never alters anyone's verdict.
// Each function takes the rewrites oldest first.
import ../share/reasons { Reason }

// A version's number, and the reasons that its writer ticked.
pub data Rewrite { number: Int, cures: List<Reason> }

pub spec fn are_oldest_first(rewrites: [Rewrite]) -> Bool {
  every later in 0..rewrites.size {
    every earlier in 0..later { rewrites[earlier].number < rewrites[later].number }
  }
}

// `version` is the one that the reader judged, and `given_during` is the one that was current by
// then. They differ if the article was rewritten while they had it open.
pub data Complaint { reason: Reason, version: Int, given_during: Int, is_withdrawn: Bool = false }
  where version <= given_during

// Returns the number of the rewrite that set the complaint aside, or none if none has.
pub fn set_aside_by(complaint: Complaint, rewrites: [Rewrite]) -> Int? {
  // It's set aside just if it isn't withdrawn, and its reason was ticked after it was made.
  claim (result is none)
    == (complaint.is_withdrawn or every rewrite in rewrites {
      rewrite.number <= complaint.given_during or not rewrite.cures.has(complaint.reason)
    })

  claim if result is some(number) {
    number > complaint.given_during and any rewrite in rewrites {
      rewrite.number == number and rewrite.cures.has(complaint.reason)
    }
  }

  // It's the first such rewrite.
  claim if are_oldest_first(rewrites) and result is some(number) {
    every rewrite in rewrites {
      if complaint.given_during < rewrite.number < number {
        not rewrite.cures.has(complaint.reason)
      }
    }
  }

  if complaint.is_withdrawn { return none }
  rewrite = try rewrites.first_where(it => {
    it.number > complaint.given_during and it.cures.has(complaint.reason)
  })

  rewrite.number
}

// Returns the number of the latest rewrite that should have prevented the complaint, if any.
pub fn failed_cure(complaint: Complaint, rewrites: [Rewrite]) -> Int? {
  // A complaint never counts if it's withdrawn, or is about a version that had been replaced or
  // that's older than the cure.
  claim if result is some(number) {
    not complaint.is_withdrawn
      and complaint.version == complaint.given_during
      and number <= complaint.version
      and any rewrite in rewrites {
        rewrite.number == number and rewrite.cures.has(complaint.reason)
      }
  }

  // Any other does, if its reason was ticked.
  claim if result is none
      and not complaint.is_withdrawn
      and complaint.version == complaint.given_during {
    every rewrite in rewrites {
      rewrite.number > complaint.version or not rewrite.cures.has(complaint.reason)
    }
  }

  // It counts against the latest cure that its reader had.
  claim if are_oldest_first(rewrites) and result is some(number) {
    every rewrite in rewrites {
      if number < rewrite.number <= complaint.version { not rewrite.cures.has(complaint.reason) }
    }
  }

  if complaint.is_withdrawn or complaint.version < complaint.given_during { return none }
  rewrite = try rewrites.last_where(it => {
    it.number <= complaint.version and it.cures.has(complaint.reason)
  })

  rewrite.number
}

pub fn is_standing(complaint: Complaint, rewrites: [Rewrite]) -> Bool {
  not complaint.is_withdrawn and set_aside_by(complaint, rewrites) is none
}

pub fn raises_flag(complaint: Complaint, rewrites: [Rewrite]) -> Bool {
  // It isn't withdrawn, its version was current, and its reason had been ticked by then and hasn't
  // been since.
  claim result
    == (not complaint.is_withdrawn
      and complaint.version == complaint.given_during
      and any rewrite in rewrites { rewrite.cures.has(complaint.reason) }
      and every rewrite in rewrites {
        if rewrite.cures.has(complaint.reason) { rewrite.number <= complaint.version }
      })

  is_standing(complaint, rewrites) and failed_cure(complaint, rewrites) is not none
}

// What saving the last of `rewrites` does to a complaint that was made before it.
pub proof fn effect_of_a_rewrite(complaint: Complaint, rewrites: [Rewrite]) {
  require rewrites.size > 0

  spec earlier = rewrites[..rewrites.size - 1]
  spec newest = rewrites[rewrites.size - 1]

  // A writer can't lose a complaint, or hide a failed cure, without ticking its reason.
  claim if not newest.cures.has(complaint.reason) {
    is_standing(complaint, rewrites) == is_standing(complaint, earlier)
      and raises_flag(complaint, rewrites) == raises_flag(complaint, earlier)
  }

  // A writer isn't blamed for what was said before their rewrite.
  claim if newest.cures.has(complaint.reason) and complaint.given_during < newest.number {
    not is_standing(complaint, rewrites) and not raises_flag(complaint, rewrites)
  }
}
