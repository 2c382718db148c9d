// Scenes run the real main on a simulated network, disk and clock.
import server/scenarios
import ./testing/users { coordinator, invited }  // so that stet eval has them

// Starts the server and runs a scene.
pub fn play(scene: fn()) {
  settings: [Str] = [
    "ADMIN_EMAIL=admin@example.com",
    "ADMIN_PASSWORD=a-password",
    "SMTP={scenarios.mail_relay_address("smtp")}",
    "MAIL_FROM=app@example.com",
    "SITE_URL=https://app.example",
  ]

  scenarios.run(main, settings: settings, other_programs: run_earlier_release, scene)
}

fn run_earlier_release(_name: Str) -> u8 {
  notices.give_up_on_mail() catch _ { return 1 }
  0
}
