// Quotas, full disks, damaged files and crashes.
import server/scenarios {
  DiskFault, TestClient, checkpoint, kill, last_as_reply, main_host, remove_file, set_disk_fault,
  set_peer, start, wait, write_file,
}
import ./steps {
  delivery_of, finished, log_path, run_again, run_path, sample_log, set_free_bytes, unzip, upload,
  with_team,
}

// Uploads a log, and leaves this much of the disk free before it can be checked.
fn upload_and_fill_disk(by: TestClient, team: Str, log: Str, free_bytes: Int) -> Text {
  set_disk_fault(:slow(500ms))
  run = run_path(team, upload(by, team, log))
  set_free_bytes(free_bytes)
  set_disk_fault(:ok)
  run
}

type Damage = missing | cut_short | changed

// A change replaces `part` with other bytes of the same length.
fn damage_stored(contents: [u8], damage: Damage, part: [u8], changed_to: [u8]) {
  files = main_host().edit_disk(disk => disk.files.entry_list())
  file = files.first_where(it => it.value.starts_with(contents)) else panic("it was stored")
  match damage {
    :missing => remove_file(file.key)
    :cut_short => write_file(file.key, file.value[..36])
    :changed => write_file(file.key, file.value.replace(part, changed_to))
  }
}

test "an engineer is told if a log or its report is over the team's quota" with scenarios {
  with_team((ann, team) => {
    kill()
    start(["TEAM_QUOTA_BYTES=100"])
    expect upload(ann, team, "?".repeat(101)).text_at("error") == "over_quota"

    since = checkpoint()
    run = run_path(team, upload(ann, team))
    expect delivery_of(ann, run) == "sent_without_report"
    expect last_as_reply(since.outgoing_calls("MAIL")).contains("reports fill their quota")
    expect ann.get(run).text_at("status") == "failed" and ann.get("{run}/report").status() == 409
  })
}

test "a run outlasts a disk that fails for longer than 6 hours" with scenarios {
  fault = each(DiskFault.full, :error)
  with_team((ann, team) => {
    set_disk_fault(:slow(500ms))
    run = run_path(team, upload(ann, team))
    set_disk_fault(fault)
    wait(8h)
    expect ann.get(run).text_at("status") == "queued"
    set_disk_fault(:ok)
    expect delivery_of(ann, run) == "sent"
  })
}

test "a run waits for days on a nearly full disk, and is mailed once there's room" with scenarios {
  with_team((ann, team) => {
    since = checkpoint()
    run = upload_and_fill_disk(ann, team, sample_log, free_bytes: 900_000)
    for time in [8h, 96h] {
      wait(time)
      expect ann.get(run).text_at("status") == "queued" and since.outgoing_calls("MAIL").is_empty()
    }

    set_free_bytes(1 << 30)
    expect delivery_of(ann, run) == "sent" and ann.get(run).text_at("status") == "done"
    mails = since.outgoing_calls("MAIL ann@example.com")
    expect mails.size == 1 and mails[0].contains(unzip(ann.get("{run}/report").bytes()))
  })
}

// These leave room for nothing, for a row or two, for many rows, and for all but a file.
const shortages = [0, 630, 20_000, 1 << 20]

test "however the disk's room comes and goes, no run is given up" with scenarios {
  set_time_limit(5m)
  (first, second, restarts) = (each(shortages), each(shortages), each(false, true))
  with_team((ann, team) => {
    run = upload_and_fill_disk(ann, team, sample_log, first)
    wait(7h, jumps: 10)
    set_free_bytes(second)
    wait(7h, jumps: 10)
    if restarts { kill() }
    set_free_bytes(1 << 30)
    if restarts { start([]) }
    expect delivery_of(ann, run) == "sent"
  })
}

// The report takes 1,360,000 bytes, and 1 MiB is kept for rows. So the room runs out partway.
test "a run waits while the disk has room for only part of its report" with scenarios {
  set_time_limit(5m)
  free_bytes = each(1_300_000, 1_900_000)
  with_team((ann, team) => {
    run = upload_and_fill_disk(ann, team, "?\n".repeat(400_000), free_bytes)
    wait(8h, jumps: 4)
    expect ann.get(run).text_at("status") == "queued"
    set_free_bytes(1 << 30)
    expect delivery_of(ann, run) == "sent"
  })
}

test "a run of a damaged log is tried for 6 hours, and then its engineer is told" with scenarios {
  damage = each(Damage.all)
  with_team((ann, team) => {
    uploaded = upload(ann, team)
    expect delivery_of(ann, run_path(team, uploaded)) == "sent"
    damage_stored(sample_log, damage, part: "0211ec", changed_to: "0111ed")
    run = run_path(team, run_again(ann, log_path(team, uploaded)))

    since = checkpoint()
    wait(5h + 50m)
    expect ann.get(run).text_at("status") == "queued" and since.outgoing_calls("MAIL").is_empty()
    wait(40m)
    expect ann.get(run).text_at("status") == "failed" and ann.get("{run}/report").status() == 409
    expect delivery_of(ann, run) == "sent_without_report"
    mails = since.outgoing_calls("MAIL ann@example.com")
    expect mails.size == 1 and mails[0].contains("because of an error on the server")
  })
}

test "the summary comes within two hours if the stored report is damaged" with scenarios {
  damage = each(Damage.all)
  with_team((ann, team) => {
    set_peer("smtp", :down)
    run = run_path(team, upload(ann, team))
    _ = finished(ann, run)
    packed = ann.get("{run}/report").bytes()
    damage_stored(packed, damage, part: packed[20..26], changed_to: "damage")

    since = checkpoint()
    set_peer("smtp", :ok)
    wait(2h)
    expect ann.get(run).text_at("mail") == "sent_without_report"
    mails = since.outgoing_calls("MAIL ann@example.com")
    expect mails.size == 1 and mails[0].contains("Result: faults in 2 of 4 frames")
    expect not mails[0].contains("filename")
  })
}

// This runs many times, each with a different fault inside `simulate`: a crash, a power loss, a
// full disk, a failed sync, or trouble with the relay.
test "whatever fails, an upload is kept once and its whole report is mailed" with scenarios {
  set_time_limit(5m)
  with_team((ann, team) => {
    uploader = ann.with_header("idempotency-key", "first upload")
    since = checkpoint()
    first = simulate(() => {
      reply = upload(uploader, team)
      wait(2s)
      reply
    })

    if first.end is :status(202) { expect ann.get("{team}/logs").contains(first.text_at("log")) }

    // A client that got no reply can't tell if its log was saved, so it tries again.
    run = run_path(team, upload(uploader, team))
    expect ann.get("{team}/logs").int_at("items.size") == 1
    expect delivery_of(ann, run) == "sent"

    // The mail may come twice, but with the same id.
    mails = since.outgoing_calls("MAIL ann@example.com")
    text = unzip(ann.get("{run}/report").bytes())
    expect text.ends_with("Result: faults in 2 of 4 frames\n") and not mails.is_empty()
    expect mails.all(
      it => it.contains(text) and it.header("message-id") == mails[0].header("message-id")
    )
  })
}
