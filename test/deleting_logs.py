#!/usr/bin/env python3
"""Deletes logs that have as many runs as they can get, under the largest schema."""
import json
import os
import time

from harness import Service, layout, line

NAMES = [f"{i:x>64}" for i in range(256)]
SCHEMA = {"senders": [layout(name, 3) for name in NAMES]}


def upload(team):
    """Returns the reply's status, and the log's path."""
    status, reply = service.send("POST", team + "/logs?name=rig.log&schema=1", line(0, NAMES[0], 0, b"\0"))
    return status, f"{team}/logs/{json.loads(reply).get('log')}"


def run_until_refused(log):
    """Returns the refusal's status, and the paths of the new runs."""
    runs = []
    while True:
        status, reply = service.send("POST", log + "/runs", '{"schema": 1}', {"Content-Type": "application/json"})
        if status != 202:
            return status, runs
        runs.append(f"{log}/runs/{json.loads(reply)['run']}")


def catch_up(runs):
    """A backlog of hundreds gets 503 once memory is half full. When it's full, a run may not finish."""
    deadline = time.monotonic() + 10
    while runs and service.call("GET", runs[-1])["status"] == "queued" and time.monotonic() < deadline:
        time.sleep(0.05)


with Service() as service:
    service.call("POST", service.team + "/schemas", SCHEMA)
    _, log = upload(service.team)
    status, runs = run_until_refused(log)
    assert (status, len(runs)) == (409, 99)
    service.mailed(runs[-1])
    assert service.send("DELETE", log) == (204, b"")
    assert all(service.send("GET", run)[0] == 404 for run in runs)
    assert upload(service.team)[0] == 202

# Deleting is how a team makes room, so it has to work when memory is full.
os.environ |= {"STET_MEMORY": "128M", "DATA": "full"}
with Service() as service:
    other_team = "/teams/" + service.call("POST", "/teams", {"name": "Body"})["id"]
    for team in (service.team, other_team):
        service.call("POST", team + "/schemas", SCHEMA)

    logs = []
    while (uploaded := upload(service.team))[0] == 202:
        logs.append(uploaded[1])
        status, runs = run_until_refused(uploaded[1])
        assert (status, len(runs)) == (409, 99) or status == 507
        catch_up(runs)
    assert uploaded[0] == 507

    for log in logs:
        assert service.send("DELETE", log) == (204, b"")
    assert upload(other_team)[0] == 202
