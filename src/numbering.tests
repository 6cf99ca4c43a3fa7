import extra/data_table { Query }
import server/scenarios { TestClient, kill, move_clock, start }
import ./account { joined, signed_in }
import ./archive
import ./complaints { ListedComplaint }
import ./main { play, play_on }
import ./ranking
import ./verdicts { complain, praise, withdrawing }
import ./writing { published, writer }

// A scene saved this store on the last build whose verdicts had no numbers. It has the writers wes
// and win, the readers reader1 to reader12, and two articles.
// - Wi-Fi: each reader in turn found version 1 unclear, with "Comment 1" to "Comment 12".
// - Fax, which is archived: three readers said at the same moment that version 1 was outdated, one
//   that it helped, and win that it was unclear. Then win ticked that, and reader1 raised it again.
const old_store = embed "old_store/"

pub fn play_on_old_store(scene: fn()) {
  paths = old_store.map(file => "data/{file.0}")
  play_on(List.filled_by(paths.size, i => (paths[i][..], old_store[i].1[..])), () => {
    move_clock(48h)  // Each scene sends the same idempotency keys, so the old ones have to expire.
    scene()
  })
}

// Gives the oldest first.
pub fn complaints_on(staff: TestClient, id: Str) -> List<ListedComplaint> {
  staff.send(Server.complaints.list(id, Query { sort: "given_at" })).rows
}

test "an old store's verdicts are numbered once, and not in their readers' order" with scenarios {
  play_on_old_store(() => {
    wes = signed_in("wes")
    wifi = copy wes.send(Server.ranking.articles())[0].id
    before = complaints_on(wes, wifi)
    numbers = before.map(it => it.number)
    expect before.map(it => it.comment) == List.filled_by(12, i => "Comment {i + 1}")
    expect numbers.sorted() == List.filled_by(12, i => i + 1) and numbers != numbers.sorted()

    on_fax = complaints_on(wes, wes.send(Server.archive.list())[0].id)
    expect on_fax.map(it => (it.set_aside_by, it.failed_cure))
      == [(none, none), (none, none), (none, none), (some(2), none), (none, some(2))]
    expect Set.of(on_fax.map(it => (it.version, it.number))).size == 5

    kill()
    start([])
    expect complaints_on(wes, wifi) == before
    complain(joined("ann"), wifi, 1, :outdated)
    expect complaints_on(wes, wifi)[12].number == 13
  })
}

test "numbering that was cut short goes on from where it stopped" (seed: u32) {
  var db = State {}, dice = random.new(seed)
  for version in 1..=2 {
    for reader in ["ann", "bo", "cy"] {
      verdict = Verdict {
        answer: :helpful,
        comment: "",
        version,
        given_during: 2,
        given_at: Moment.epoch(),
      }

      db.verdicts.put(("vpn", version, reader), Private(reader, verdict))
    }
  }

  planned = numbers_to_give(db, edit dice)
  give_numbers(edit db, planned[..dice.below(7)])
  rest = numbers_to_give(db, edit dice)
  give_numbers(edit db, rest)
  expect db.verdicts.all().values().map(it => (opened(it).version, opened(it).number)).sorted()
    == [(1, 1), (1, 2), (1, 3), (2, 1), (2, 2), (2, 3)]
}

test "a complaint keeps its number through a withdrawal and a change of answer" with scenarios {
  play(() => {
    (wes, ann, bo) = (writer("wes"), joined("ann"), joined("bo"))
    id = published(wes, "Wi-Fi")
    complain(ann, id, 1, :unclear)
    complain(bo, id, 1, :unclear)
    ann.send(withdrawing(id, 1, :unclear))
    praise(ann, id, 1)
    complain(ann, id, 1, :outdated)
    expect complaints_on(wes, id).map(it => (it.number, it.reason))
      == [(2, :unclear), (1, :outdated)]
  })
}
