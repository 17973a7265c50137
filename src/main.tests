// Scenes run the real main on a simulated network, disk and clock. helpers/ has what they share.
import server/scenarios
import ./helpers/accounts { joined, signed_in }  // so that stet eval has them

// Put any settings that the server needs here, as in "LIMIT=5".
pub fn test_settings() -> List<Text> {
  [
    "ADMIN_EMAIL=admin@example.com",
    "ADMIN_PASSWORD=a-password",
    "SMTP={scenarios.mail_relay_address("smtp")}",
    "MAIL_FROM=app@example.com",
    "SITE_URL=https://app.example",
  ]
}

// Starts the server and runs a scene.
pub fn play(scene: fn()) { scenarios.run(main, settings: test_settings(), scene) }
