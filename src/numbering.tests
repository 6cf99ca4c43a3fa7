import server/scenarios { kill, start }
import ./archive
import ./helpers {
  complain, complaints_on, joined, praise, published, signed_in, withdrawing, writer,
}
import ./main { play }
import ./old_store { play_on_old_store }
import ./ranking

test "an old store's verdicts are numbered once, and not in their readers' order" with scenarios {
  play_on_old_store(() => {
    wes = signed_in("wes")
    wifi = copy wes.send(Server.ranking.articles())[0].id
    before = complaints_on(wes, wifi)
    numbers = before.map(it => it.number)
    expect before.map(it => it.comment) == List.filled_by(12, i => "Comment {i + 1}")
    expect numbers.sorted() == List.filled_by(12, i => i + 1) and numbers != numbers.sorted()

    on_fax = complaints_on(wes, wes.send(Server.archive.list())[0].id)
    expect on_fax.map(it => (it.set_aside_by, it.failed_cure))
      == [(none, none), (none, none), (none, none), (some(2), none), (none, some(2))]
    expect Set.of(on_fax.map(it => (it.version, it.number))).size == 5

    kill()
    start([])
    expect complaints_on(wes, wifi) == before
    complain(joined("ann"), wifi, 1, :outdated)
    expect complaints_on(wes, wifi)[12].number == 13
  })
}

test "numbering that was cut short goes on from where it stopped" (seed: u32) {
  var db = State {}, dice = random.new(seed)
  for version in 1..=2 {
    for reader in ["ann", "bo", "cy"] {
      verdict = Verdict {
        answer: :helpful,
        comment: "",
        version,
        given_during: 2,
        given_at: Moment.epoch(),
      }

      db.verdicts.put(("vpn", version, reader), Private(reader, verdict))
    }
  }

  planned = numbers_to_give(db, edit dice)
  give_numbers(edit db, planned[..dice.below(7)])
  rest = numbers_to_give(db, edit dice)
  give_numbers(edit db, rest)
  numbered = db.verdicts.all().values().filter_map(stored => copy verdict_in(stored))
  expect numbered.map(it => (it.version, it.number)).sorted()
    == [(1, 1), (1, 2), (1, 3), (2, 1), (2, 2), (2, 3)]
}

test "a complaint keeps its number through a withdrawal and a change of answer" with scenarios {
  play(() => {
    (wes, ann, bo) = (writer("wes"), joined("ann"), joined("bo"))
    id = published(wes, "Wi-Fi")
    complain(ann, id, 1, :unclear)
    complain(bo, id, 1, :unclear)
    ann.send(withdrawing(id, 1, :unclear))
    praise(ann, id, 1)
    complain(ann, id, 1, :outdated)
    expect complaints_on(wes, id).map(it => (it.number, it.reason))
      == [(2, :unclear), (1, :outdated)]
  })
}
