#!/usr/bin/env python3
"""Fills a team's 10,000 runs on the built server, from several clients at once."""
import collections
import concurrent.futures
import json

from harness import Service, layout, line

LOG = line(0, "brake", 0, b"\0")
SCHEMA = {"senders": [layout("brake", 3)]}


def outcome(path, body):
    status, reply = service.send("POST", path, body, {"Content-Type": "application/json"})
    return status, json.loads(reply).get("error")


def run_at_once(logs):
    with concurrent.futures.ThreadPoolExecutor(16) as clients:
        return collections.Counter(clients.map(lambda log: outcome(log + "/runs", '{"schema": 1}'), logs))


with Service() as service:
    service.call("POST", service.team + "/schemas", SCHEMA)
    log = service.upload(LOG).split("/runs/")[0]
    other_log = service.upload(LOG).split("/runs/")[0]

    # One limit is on each log's runs, and the other is on those of all the team's logs together.
    counts = run_at_once([log] * 150)
    assert counts == {(202, None): 99, (409, "too_many_runs"): 51}, counts
    more_logs = [service.upload(LOG).split("/runs/")[0] for _ in range(100)]
    counts = run_at_once(more_logs * 99)
    assert counts == {(202, None): 9_799, (409, "too_many_runs"): 101}, counts
    assert outcome(other_log + "/runs", '{"schema": 1}') == (409, "too_many_runs")
    assert outcome(service.team + "/logs?name=more.log&schema=1", LOG) == (409, "too_many_runs")
    assert len(service.call("GET", service.team + "/logs?limit=200")["items"]) == 102

    # Another team isn't held to it.
    other_team = "/teams/" + service.call("POST", "/teams", {"name": "Body"})["id"]
    service.call("POST", other_team + "/schemas", SCHEMA)
    assert outcome(other_team + "/logs?name=rig.log&schema=1", LOG) == (202, None)

    # Deleting a log makes room, even one that has all the runs that it can.
    service.call("DELETE", log)
    assert service.mailed(service.upload(LOG))["mail"] == "sent"
