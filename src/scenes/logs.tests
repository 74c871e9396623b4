// Uploading, listing and deleting logs.
import tasks
import server/scenarios {
  becomes_true, count_files_containing, power_loss, start, stored_rows, wait,
}
import ./steps {
  add_engineer, log_path, run_again, sample_log, set_free_bytes, sign_up, upload, with_team,
}

test "a log is kept through a power failure, until it's deleted" with scenarios {
  with_team((ann, team) => {
    id = upload(ann, team).text_at("log")

    power_loss()
    start([])
    expect ann.get("{team}/logs").int_at("items.0.bytes") == sample_log.size
    expect count_files_containing(sample_log) == 1

    expect ann.delete("{team}/logs/{id}").status() == 204
    expect ann.get("{team}/logs").int_at("items.size") == 0
    expect becomes_true(1m, () => count_files_containing(sample_log) == 0)
  })
}

test "someone who is removed while they upload saves nothing" with scenarios {
  with_team((ann, team) => {
    bo = sign_up("bo")
    bo_in_team = add_engineer(ann, team, "bo")
    (uploaded, _) = tasks.all(
      () => upload(bo.with_slow_body(10s), team),
      () => {
        wait(5s)
        expect ann.delete(bo_in_team).status() == 204
      },
    )
    expect uploaded.status() == 404
    expect ann.get("{team}/logs").int_at("items.size") == 0
  })
}

test "a log that's deleted as it's run again leaves nothing behind" with scenarios {
  with_team((ann, team) => {
    log = log_path(team, upload(ann, team))
    (again, deleted) = simulate(only: [], () => {
      replies = tasks.all(() => run_again(ann, log), () => ann.delete(log))
      wait(5s)
      replies
    })

    expect again.status() is 202 | 404 and deleted.status() == 204
    expect stored_rows("runs").is_empty() and count_files_containing(sample_log) == 0
  })
}

test "a log has up to 100 runs, and can be deleted with them on a full disk" with scenarios {
  with_team((ann, team) => {
    log = log_path(team, upload(ann, team))
    replies = tasks.map_index(102, _ => run_again(ann, log))
    expect replies.count(it => it.status() == 202) == 99
    expect replies.count(it => it.status() == 409 and it.contains("too_many_runs")) == 3

    wait(each(0s, 1m))
    set_free_bytes(0)
    expect ann.delete(log).status() == 204 and stored_rows("runs").is_empty()
  })
}
