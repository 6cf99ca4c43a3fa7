// Numbers the verdicts that were saved before they had numbers, so that writers can answer them.
import random
import server/private_rows { Private }
import server/rules
import ./state { State, Verdict, VerdictKey, database, verdict_in }

// A change can only write so much.
const batch_size = 1_000

// Runs before the server takes any request. If it's cut short, the next start goes on from there.
pub fn number_old_verdicts() {
  var dice = random.new(Random.bytes(8).load_le64(0))
  for batch in numbers_to_give(database.state(), edit dice).chunks(batch_size) {
    database.change(rules.no_caller(), (db, _) => give_numbers(edit db, batch))
  }
}

// Each version's verdicts end up numbered from 1 to their count.
fn numbers_to_give(db: State, edit dice: random.Rng) -> List<(VerdictKey, Int)> {
  var by_version = Map<(Text, Int), List<VerdictKey>>()
  for row in db.verdicts.all() {
    if row.read(stored => verdict_in(stored)?.number == 0) {
      (article_id, version, _) = row.key()
      by_version.get_or_insert((article_id, version), []).push(row.key())
    }
  }

  var numbers = List<(VerdictKey, Int)>()
  for version, in_order in by_version {
    // The keys are in the order of their readers' ids, which would hint at who said what.
    keys = dice.sample(in_order, in_order.size)
    taken = db.verdicts.count_under(version) - keys.size
    for i, key in keys { numbers.push((key, taken + i + 1)) }
  }

  numbers
}

fn give_numbers(edit db: State, numbers: [(VerdictKey, Int)]) {
  spec before = db
  for (key, number) in numbers {
    invariant identical(db, State { ..before, verdicts: db.verdicts })
    invariant every other: VerdictKey {
      (was, now) = (before.verdicts.row(other), db.verdicts.row(other))
      identical(was, now) or state.is_numbering(was, now)
    }

    stored = db.verdicts.get(key) else panic("a verdict is never removed")
    verdict = verdict_in(stored) else panic("its owner can read it")
    if verdict.number == 0 {
      db.verdicts.put(key, Private(stored.owner, Verdict { ..verdict, number }))
    }
  }
}
