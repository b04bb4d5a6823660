// Scenes run the real main on a simulated network, disk and clock. helpers/ has what they share.
import server/scenarios
import ./account { joined }  // so that stet eval has it

// Starts the server and runs a scene.
pub fn play(scene: fn()) { play_on([], scene) }

// The same, on a disk that has these files already. A scene starts at 09:00 UTC on Monday 1 March
// 2027, or `days_later`.
pub fn play_on(files: [(Str, [u8])], days_later: Int = 0, scene: fn()) {
  settings: [Str] = [
    "ADMIN_EMAIL=admin@example.com",
    "ADMIN_PASSWORD=a-password",
    "SMTP={scenarios.mail_relay_address("smtp")}",
    "MAIL_FROM=app@example.com",
    "SITE_URL=https://app.example",
  ]

  scenarios.run(main, autostart: days_later == 0, settings: settings, files: files, () => {
    if days_later != 0 {
      scenarios.move_clock(24h * days_later)
      scenarios.start([])
      scenarios.wait(1s)
    }

    scene()
  })
}
