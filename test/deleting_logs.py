#!/usr/bin/env python3
"""Deletes logs that have as many runs as they can get, under the largest schema."""
import os
import time

from harness import Service, layout, line, log_of

NAMES = [f"{i:x>64}" for i in range(256)]
SCHEMA = {"senders": [layout(name, 3) for name in NAMES]}
LOG = line(0, NAMES[0], 0, b"\0")


def run_until_refused(log):
    """Returns the refusal's status, and the paths of the new runs."""
    runs = []
    while (answer := service.try_rerun(log)).run:
        runs.append(answer.run)
    return answer.status, runs


def catch_up(runs):
    """A backlog of hundreds gets 503 once memory is half full. When it's full, a run may not finish."""
    deadline = time.monotonic() + 10
    while runs and service.call("GET", runs[-1])["status"] == "queued" and time.monotonic() < deadline:
        time.sleep(0.05)


with Service() as service:
    service.call("POST", service.team + "/schemas", SCHEMA)
    log = log_of(service.upload(LOG))
    status, runs = run_until_refused(log)
    assert (status, len(runs)) == (409, 99)
    service.mailed(runs[-1])
    assert service.send("DELETE", log) == (204, b"")
    assert all(service.send("GET", run)[0] == 404 for run in runs)
    assert service.try_upload(LOG).status == 202

# Deleting is how a team makes room, so it has to work when memory is full.
os.environ |= {"STET_MEMORY": "128M", "DATA": "full"}
with Service() as service:
    other_team = service.start_team("Body")
    for team in (service.team, other_team):
        service.call("POST", team + "/schemas", SCHEMA)

    logs = []
    while (uploaded := service.try_upload(LOG)).run:
        logs.append(log_of(uploaded.run))
        status, runs = run_until_refused(logs[-1])
        assert (status, len(runs)) == (409, 99) or status == 507
        catch_up(runs)
    assert uploaded.status == 507

    for log in logs:
        assert service.send("DELETE", log) == (204, b"")
    assert service.try_upload(LOG, team=other_team).status == 202
