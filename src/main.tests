// Runs the real server on a simulated network, disk and clock, here and for the tests in scenes/.
import server/scenarios { mail_relay_address, main_host, run_command }
import ./scenes/fake_relay

fn mail_settings() -> List<Text> {
  ["SMTP={mail_relay_address("smtp")}", "MAIL_FROM=rig@example.com"]
}

pub fn with_server(scene: fn()) { scenarios.run(main, settings: mail_settings(), scene) }

pub fn with_server_and_fake_relay(scene: fn()) {
  scenarios.run(main, settings: mail_settings(), beside: fake_relay.serve, scene)
}

test "without MAIL_FROM, the server says so and stops before it saves anything" with scenarios {
  scenarios.run(main, autostart: false, () => {
    // A scene's disk comes with an empty data folder, which would hide one that the server made.
    main_host().edit_disk(disk => disk.folders.clear())
    ended = run_command("SMTP=log")
    expect ended.exit_code == 2 and ended.stderr.contains("MAIL_FROM")
    expect main_host().edit_disk(disk => disk.files.keys() + disk.folders.keys()) == []
  })
}
