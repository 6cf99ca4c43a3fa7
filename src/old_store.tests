// Starts a scene on the data in old_store/, which an earlier build saved.
import server/scenarios { move_clock }
import ./main { play_on }

// A scene saved this store on the last build whose verdicts had no numbers. It has the writers wes
// and win, the readers reader1 to reader12, and two articles.
// - Wi-Fi: each reader in turn found version 1 unclear, with "Comment 1" to "Comment 12".
// - Fax, which is archived: three readers said at the same moment that version 1 was outdated, one
//   that it helped, and win that it was unclear. Then win ticked that, and reader1 raised it again.
const old_store = embed "old_store/"

pub fn play_on_old_store(scene: fn()) {
  paths = old_store.map(file => "data/{file.0}")
  play_on(List.filled_by(paths.size, i => (paths[i][..], old_store[i].1[..])), () => {
    move_clock(48h)  // Each scene sends the same idempotency keys, so the old ones have to expire.
    scene()
  })
}
