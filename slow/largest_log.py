#!/usr/bin/env python3
"""Checks the largest log allowed: where it conforms, is all faults, has periods, and is nearly all ignored.

Run it in an empty folder that has 6 GB free, with the built server in PROGRAM and a port in PORT.
"""
import itertools
import pathlib
import sys
import time

sys.path.insert(0, str(pathlib.Path(__file__).resolve().parent.parent / "test"))
from harness import Service, layout, line, log_of

LARGEST = 4 << 30
names = [f"ecu{i}" for i in range(20)]
lines = [line(i / 100, name, i, i.to_bytes(6, "big")) for i in range(1600) for name in names]
block = b"".join(lines)
repeats, rest = divmod(LARGEST, len(block))
frames = repeats * len(lines)

with Service() as service:
    for length in (8, 9):
        service.call("POST", service.team + "/schemas", {"senders": [layout(n, length) for n in names]})

    began = time.monotonic()
    run = service.upload(itertools.chain(itertools.repeat(block, repeats), [b"\n" * rest]))
    assert service.mailed(run, 1800)["result"] == f"conforms, with no faults in {frames:,} frames"
    print(f"{frames:,} frames were uploaded and checked in {time.monotonic() - began:.0f} s")

    began, log = time.monotonic(), log_of(run)
    shown = service.mailed(service.rerun(log, 2), 1800)
    assert shown["tally"]["total"]["wrong_length"] == frames and shown["mail"] == "sent_without_report"
    print(f"They were all reported as faults in {time.monotonic() - began:.0f} s")

    # The log's times start again with each block, so with the right period those frames are early.
    for period_ms, early in [(10, len(names) * (repeats - 1)), (1000, frames - len(names))]:
        senders = [layout(name, 8) | {"period_ms": period_ms} for name in names]
        version = service.call("POST", service.team + "/schemas", {"senders": senders})["version"]
        began = time.monotonic()
        shown = service.mailed(service.rerun(log, version), 1800)
        counts = {name: count for name, count in shown["tally"]["total"].items() if count}
        assert counts == {"ok": frames - early, "early": early}, counts
        print(f"With periods, {early:,} were reported as early in {time.monotonic() - began:.0f} s")

    # All but one sender are ignored, by a list's only entry and then by the last of 256.
    for ignore in [["ecu*"], [f"{i:03}*" for i in range(255)] + ["ecu*"]]:
        schema = {"senders": [layout(names[0], 8)], "ignore": ignore}
        version = service.call("POST", service.team + "/schemas", schema)["version"]
        began, ignored = time.monotonic(), frames - frames // len(names)
        shown = service.mailed(service.rerun(log, version), 1800)
        assert shown["result"] == f"conforms, with no faults in {frames:,} frames; {ignored:,} frames ignored"
        print(f"With a list of {len(ignore)}, {ignored:,} were ignored in {time.monotonic() - began:.0f} s")
