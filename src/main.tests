// Runs the real server on a simulated network, disk and clock, for the tests in scenes/.
import server/scenarios { mail_relay_address }
import ./scenes/fake_relay

fn mail_settings() -> List<Text> {
  ["SMTP={mail_relay_address("smtp")}", "MAIL_FROM=rig@example.com"]
}

pub fn with_server(scene: fn()) { scenarios.run(main, settings: mail_settings(), scene) }

pub fn with_server_and_fake_relay(scene: fn()) {
  scenarios.run(main, settings: mail_settings(), beside: fake_relay.serve, scene)
}
