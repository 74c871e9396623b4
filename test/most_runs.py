#!/usr/bin/env python3
"""Fills a team's 10,000 runs on the built server, from several clients at once."""
import collections
import concurrent.futures

from harness import Service, layout, line, log_of

LOG = line(0, "brake", 0, b"\0")
SCHEMA = {"senders": [layout("brake", 3)]}


def outcome(answer):
    return answer.status, answer.error


def run_at_once(logs):
    with concurrent.futures.ThreadPoolExecutor(16) as clients:
        return collections.Counter(map(outcome, clients.map(service.try_rerun, logs)))


with Service() as service:
    service.call("POST", service.team + "/schemas", SCHEMA)
    log = log_of(service.upload(LOG))
    other_log = log_of(service.upload(LOG))

    # One limit is on each log's runs, and the other is on those of all the team's logs together.
    counts = run_at_once([log] * 150)
    assert counts == {(202, None): 99, (409, "too_many_runs"): 51}, counts
    more_logs = [log_of(service.upload(LOG)) for _ in range(100)]
    counts = run_at_once(more_logs * 99)
    assert counts == {(202, None): 9_799, (409, "too_many_runs"): 101}, counts
    assert outcome(service.try_rerun(other_log)) == (409, "too_many_runs")
    assert outcome(service.try_upload(LOG)) == (409, "too_many_runs")
    assert len(service.call("GET", service.team + "/logs?limit=200")["items"]) == 102

    # Another team isn't held to it.
    other_team = service.start_team("Body")
    service.call("POST", other_team + "/schemas", SCHEMA)
    assert outcome(service.try_upload(LOG, team=other_team)) == (202, None)

    # Deleting a log makes room, even one that has all the runs that it can.
    service.call("DELETE", log)
    assert service.mailed(service.upload(LOG))["mail"] == "sent"
