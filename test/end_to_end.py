#!/usr/bin/env python3
"""Tries the built server with real sockets, files and mail, and with logs of a realistic size."""
import gzip
import random

from harness import Service, layout, line


def bus_with_faults(names, frames):
    """Returns a log, and the lines that its report should have for the faults planted in it."""
    rng, counts = random.Random(1), {}
    lines, faults = [], []

    def add(text, fault=None):
        lines.append(text)
        if fault:
            time, name = text.decode().split()[:2]
            faults.append(f"frame {len(lines)}, line {len(lines)}, time {time}, {name}: {fault}")

    while len(lines) < frames:
        name = rng.choice(names)
        event = rng.randrange(100) if name in counts else None
        last = counts.get(name, rng.randrange(16))
        steps = rng.randrange(2, 16) if event == 0 else 1
        counts[name] = (last + steps) % 16
        text = line(len(lines) / 2000, name, counts[name], rng.randbytes(6))
        if event == 0:
            add(text, f"{steps - 1} frame{'s' * (steps > 2)} dropped after counter {last}")
        elif event == 1:
            right = int(text[-3:-1], 16)
            wrong = f"{right ^ 1:02x}"
            add(text[:-3] + f"{wrong}\n".encode(), f"bad checksum, {wrong} instead of {right:02x}")
        else:
            add(text)
            if event == 2:
                add(text, "replay")
    return lines, faults


def attachment(mail):
    [part] = mail.iter_attachments()
    return part.get_filename(), part.get_payload(decode=True)


with Service() as service:
    # The largest schema there can be.
    names = [f"{i:x>64}" for i in range(256)]
    schema = {"senders": [layout(name, 8) | {"counter_nibble": "low"} for name in names]}
    service.call("POST", service.team + "/schemas", schema)

    # Each planted fault is in the mailed report, though the server is killed as it checks.
    lines, faults = bus_with_faults(names, 1_000_000)
    run = service.upload(b"".join(lines))
    service.kill()
    service.start()
    shown = service.mailed(run)
    name, packed = attachment(service.relay.next_mail())
    assert name == "report.txt.gz" and packed == service.request("GET", run + "/report")
    report = gzip.decompress(packed).decode().splitlines()
    assert [text for text in report if text.startswith("frame ")] == faults
    assert report[-1] == f"Result: faults in {len(faults):,} of {len(lines):,} frames"
    assert shown["mail"] == "sent" and shown["tally"]["total"]["ok"] == len(lines) - len(faults)

    # The longest frame there can be, in a report that's small enough to attach as text.
    service.call("POST", service.team + "/schemas", {"senders": [layout("camera", 1024)]})
    run = service.upload(b"".join(line(i, "camera", i, bytes(1022)) for i in range(40)), schema=2)
    assert service.mailed(run)["result"] == "conforms, with no faults in 40 frames"
    name, text = attachment(service.relay.next_mail())
    assert name == "report.txt" and text == gzip.decompress(service.request("GET", run + "/report"))

    # The largest schema with periods, where every sender is silent at both ends.
    timed = [sender | {"period_ms": 60_000, "tolerance_percent": 100} for sender in schema["senders"]]
    service.call("POST", service.team + "/schemas", {"senders": timed})
    times = [0] + [121] * len(names) + [242]
    lines = [line(time, name, 0, bytes(6)) for time, name in zip(times, ["horn", *names, "horn"])]
    run = service.upload(b"".join(lines), schema=3)
    assert service.mailed(run)["result"] == "faults in 2 of 258 frames, and 512 silences"
    assert attachment(service.relay.next_mail())[1].count(b" 121.000000 s\n") == 512

    # That schema with the longest list, where each entry is the only one that fits some stranger.
    ignore = [f"{i:y>63}*" for i in range(256)]
    service.call("POST", service.team + "/schemas", {"senders": timed, "ignore": ignore})
    assert service.call("GET", service.team + "/schemas/4")["ignore"] == ignore
    strangers = [line(0, entry.replace("*", "z"), 0, b"") for entry in ignore]
    run = service.upload(b"".join(strangers * 1000 + [line(0, name, 0, bytes(6)) for name in names]), schema=4)
    assert service.mailed(run)["result"] == "conforms, with no faults in 256,256 frames; 256,000 frames ignored"
    assert "(other): 256,000 frames (256,000 ignored)" in service.relay.next_mail().get_body().get_content()

    # If the relay refuses the attachment, the summary still comes, and says where the report is.
    service.relay.max_bytes = 10_000
    run = service.upload(random.Random(2).randbytes(1_000_000), schema=2)
    assert service.mailed(run)["mail"] == "sent_without_report"
    assert run + "/report" in service.relay.next_mail().get_content()
