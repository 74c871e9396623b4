import ./samples { chassis, every_fault, report_on }

test "a log only conforms if every sender is in it" {
  expect report_on(chassis, "# nothing\n").text.ends_with("Result: the log has no frames\n")
  expect report_on(chassis, "0 steer 00ff").text
    .ends_with("no faults in 1 frame, but 1 sender sent nothing\n")
  clean = report_on(chassis, "0 steer 00ff\n1 brake 0000ff").text
  expect clean.starts_with("none\n") and clean.ends_with("conforms, with no faults in 2 frames\n")
}

test "a mail's summary has a line for each sender" {
  expect sender_lines(report_on(chassis, every_fault).summary).lines() == [
    "brake: 5 frames (2 ok, 1 replayed, 1 with a stuck counter, 1 after a gap), and 1 dropped",
    "steer: 3 frames (1 ok, 1 of the wrong length, 1 with a bad checksum), and 3 dropped",
    "(other): 2 frames (1 unreadable, 1 from an unknown sender)",
  ]
  expect sender_lines(report_on(chassis, "").summary)
    == "brake: sent nothing\nsteer: sent nothing\n"
}
