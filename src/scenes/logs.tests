// Uploading, listing and deleting logs.
import tasks
import server/scenarios {
  Reply, becomes_true, count_files_containing, power_loss, start, stored_rows, wait,
}
import ./steps {
  add_engineer, log_path, run_again, sample_log, set_free_bytes, sign_up, upload, with_team,
}

fn names_in(page: Reply) -> List<Text> {
  List.filled_by(page.int_at("items.size"), i => page.text_at("items.{i}.name"))
}

test "a log is listed with its size and its SHA-256" with scenarios {
  with_team((ann, team) => {
    expect upload(ann, team, "abc").status() == 202
    listed = ann.get("{team}/logs")
    expect listed.int_at("items.0.bytes") == 3
    expect listed.text_at("items.0.sha256")
      == "ba7816bf8f01cfea414140de5dae2223b00361a396177a9cb410ff61f20015ad"
  })
}

test "logs are listed in pages of 1 to 200, with the newest first" with scenarios {
  with_team((ann, team) => {
    for name in ["a", "b", "c"] { expect upload(ann, team, name: "{name}.log").status() == 202 }

    first = ann.get("{team}/logs?limit=2")
    expect names_in(first) == ["c.log", "b.log"]
    second = ann.get("{team}/logs?limit=2&from={first.text_at("next")}")
    expect names_in(second) == ["a.log"] and second.json_at("next") == "null"
    expect [0, 1, 200, 201].map(limit => ann.get("{team}/logs?limit={limit}").status())
      == [400, 200, 200, 400]
  })
}

test "a log is kept through a power failure, until it's deleted" with scenarios {
  with_team((ann, team) => {
    id = upload(ann, team).text_at("log")

    power_loss()
    start([])
    expect ann.get("{team}/logs").int_at("items.0.bytes") == sample_log.size
    expect count_files_containing(sample_log) == 1

    expect ann.delete("{team}/logs/{id}").status() == 204
    expect ann.get("{team}/logs").int_at("items.size") == 0
    expect becomes_true(1m, () => count_files_containing(sample_log) == 0)
  })
}

test "someone who is removed while they upload saves nothing" with scenarios {
  with_team((ann, team) => {
    bo = sign_up("bo")
    bo_in_team = add_engineer(ann, team, "bo")
    (uploaded, _) = tasks.all(
      () => upload(bo.with_slow_body(10s), team),
      () => {
        wait(5s)
        expect ann.delete(bo_in_team).status() == 204
      },
    )
    expect uploaded.status() == 404
    expect ann.get("{team}/logs").int_at("items.size") == 0
  })
}

test "a log that's deleted as it's run again leaves nothing behind" with scenarios {
  with_team((ann, team) => {
    log = log_path(team, upload(ann, team))
    (again, deleted) = simulate(only: [], () => {
      replies = tasks.all(() => run_again(ann, log), () => ann.delete(log))
      wait(5s)
      replies
    })

    expect again.status() is 202 | 404 and deleted.status() == 204
    expect stored_rows("runs").is_empty() and count_files_containing(sample_log) == 0
  })
}

test "a log has up to 100 runs, and can be deleted with them on a full disk" with scenarios {
  with_team((ann, team) => {
    log = log_path(team, upload(ann, team))
    replies = tasks.map_index(102, _ => run_again(ann, log))
    expect replies.count(it => it.status() == 202) == 99
    expect replies.count(it => it.status() == 409 and it.contains("too_many_runs")) == 3

    wait(each(0s, 1m))
    set_free_bytes(0)
    expect ann.delete(log).status() == 204 and stored_rows("runs").is_empty()
  })
}
