// Scenes run the real main on a simulated network, disk and clock.
import server/scenarios
import ./testing/users { coordinator, invited }  // so that stet eval has them

// Starts the server and runs a scene.
pub fn play(scene: fn()) {
  play_beside(_ => panic("this scene has no other program"), scene)
}

// The scene can also start `other_program`, which is given its name and returns its exit code.
pub fn play_beside(other_program: concurrent fn(Str) -> u8, scene: fn()) {
  settings: [Str] = [
    "ADMIN_EMAIL=admin@example.com",
    "ADMIN_PASSWORD=a-password",
    "SMTP={scenarios.mail_relay_address("smtp")}",
    "MAIL_FROM=app@example.com",
    "SITE_URL=https://app.example",
  ]

  scenarios.run(main, settings: settings, other_programs: other_program, scene)
}
