// Scenes run the real main on a simulated network, disk and clock.
import server/scenarios { move_clock }
import ./helpers { joined }  // so that stet eval has it

// Starts the server and runs a scene. Put any settings that the server needs here, as in "LIMIT=5".
pub fn play(scene: fn()) { play_on([], scene) }

// A scene saved this store on the last build whose verdicts had no numbers. It has the writers wes
// and win, the readers reader1 to reader12, and two articles.
// - Wi-Fi: each reader in turn found version 1 unclear, with "Comment 1" to "Comment 12".
// - Fax, which is archived: three readers said at the same moment that version 1 was outdated, one
//   that it helped, and win that it was unclear. Then win ticked that, and reader1 raised it again.
const old_store = embed "old_store/"

pub fn play_on_old_store(scene: fn()) {
  paths = old_store.map(file => "data/{file.0}")
  play_on(List.filled_by(paths.size, i => (paths[i][..], old_store[i].1[..])), () => {
    move_clock(48h)  // Each scene sends the same idempotency keys, so the old ones have to expire.
    scene()
  })
}

// Starts the server on a disk that has these files.
fn play_on(files: [(Str, [u8])], scene: fn()) {
  settings: [Str] = [
    "ADMIN_EMAIL=admin@example.com",
    "ADMIN_PASSWORD=a-password",
    "SMTP={scenarios.mail_relay_address("smtp")}",
    "MAIL_FROM=app@example.com",
    "SITE_URL=https://app.example",
  ]

  scenarios.run(main, settings: settings, files: files, scene)
}
