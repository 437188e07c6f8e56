// Scenes run the real main on a simulated network, disk and clock.
import server/scenarios
import ./helpers/team { joined }  // so that stet eval has it

// Put any settings that the server needs here, as in "LIMIT=5".
fn run_server(server: concurrent fn() -> u8, scene: fn()) {
  settings: [Str] = [
    "ADMIN_EMAIL=editor@example.com",
    "ADMIN_PASSWORD=a-password",
    "SMTP={scenarios.mail_relay_address("smtp")}",
    "MAIL_FROM=app@example.com",
    "SITE_URL=https://app.example",
  ]

  scenarios.run(server, settings: settings, scene)
}

// Starts the server and runs a scene.
pub fn play(scene: fn()) { run_server(main, scene) }

// The same, with the server's clock this far ahead of each tab's. `move_clock` would move both.
pub fn play_with_skew(skew: Duration, scene: fn()) {
  run_server(() => with Clock = SkewedClock { skew } { main() }, scene)
}

type SkewedClock { skew: Duration }

SkewedClock is Clock {
  fn now(self) -> Moment { Clock.now() + @skew }

  forward monotonic, monotonic_micros
}
