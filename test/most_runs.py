#!/usr/bin/env python3
"""Fills a team's 10,000 runs on the built server, from several clients at once."""
import collections
import concurrent.futures
import json

from harness import Service, layout, line

LOG = line(0, "brake", 0, b"\0")
SCHEMA = {"senders": [layout("brake", 3)]}


def outcome(path, body):
    status, reply = service.send("POST", path, body, {"Content-Type": "application/json"})
    return status, json.loads(reply).get("error")


with Service() as service:
    service.call("POST", service.team + "/schemas", SCHEMA)
    log = service.upload(LOG).split("/runs/")[0]
    other_log = service.upload(LOG).split("/runs/")[0]

    # The limit is on the runs of all the team's logs together.
    with concurrent.futures.ThreadPoolExecutor(16) as clients:
        outcomes = clients.map(lambda _: outcome(log + "/runs", '{"schema": 1}'), range(10_050))
        counts = collections.Counter(outcomes)
    assert counts == {(202, None): 9_998, (409, "too_many_runs"): 52}, counts
    assert outcome(other_log + "/runs", '{"schema": 1}') == (409, "too_many_runs")
    assert outcome(service.team + "/logs?name=more.log&schema=1", LOG) == (409, "too_many_runs")
    assert len(service.call("GET", service.team + "/logs")["items"]) == 2

    # Another team isn't held to it.
    other_team = "/teams/" + service.call("POST", "/teams", {"name": "Body"})["id"]
    service.call("POST", other_team + "/schemas", SCHEMA)
    assert outcome(other_team + "/logs?name=rig.log&schema=1", LOG) == (202, None)

    # Deleting a log makes room, even one that has nearly all of the runs.
    service.call("DELETE", log)
    assert service.mailed(service.upload(LOG))["mail"] == "sent"
