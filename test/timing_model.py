#!/usr/bin/env python3
"""Compares the built server's reports on unruly buses with a plain model of the rules."""
import collections
import fnmatch
import gzip
import math
import random
from fractions import Fraction

from harness import Service, layout

Frame = collections.namedtuple("Frame", "place time counter data")
COUNTS = "ok unreadable unknown_sender wrong_length bad_checksum replay stuck_counter after_gap".split()
COUNTS += "early late ignored dropped silences".split()


def seconds(time):
    return "%d.%06d" % divmod(time * 10**6, 10**6)


def pace_of(sender):
    period = Fraction(sender["period_ms"], 1000)
    return period, period * sender.get("tolerance_percent", 10) / 100


def steps_on(sender, earlier, frame):
    """Returns 0 for a stuck counter, and None for a replay."""
    def repeats(frame, frames):
        return [it.data for it in frames if it.counter == frame.counter][-1:] == [frame.data]

    last, has_period = earlier[-1], "period_ms" in sender
    if repeats(frame, [last]):
        return None
    if has_period:
        n = math.floor((frame.time - last.time) / pace_of(sender)[0] + Fraction(1, 2))
        if n >= 1 and frame.time - last.time <= 86_400 and (last.counter + n) % 16 == frame.counter:
            return n
    has_moved_on = frame.data != last.data and not repeats(last, earlier[:-1])
    if 1 <= (last.counter - frame.counter) % 16 <= (14 if has_period else 7):
        if repeats(frame, earlier) and has_moved_on:
            return None
    return (frame.counter - last.counter) % 16


def judge(sender, earlier, frame, tally):
    """Yields a column and some words for each fault in the frame's counter and timing."""
    steps = steps_on(sender, earlier, frame) if earlier else 1
    if steps is None:
        yield "replay", "replay"
        return
    if steps == 0:
        yield "stuck_counter", "stuck counter, repeated with a different payload"
    if steps > 1:
        tally["dropped"] += steps - 1
        yield "after_gap", f"{steps - 1:,} frame{'s' * (steps > 2)} dropped after counter {earlier[-1].counter}"
    if earlier and "period_ms" in sender:
        period, tolerance = pace_of(sender)
        miss = frame.time - earlier[-1].time - max(steps, 1) * period
        if abs(miss) > tolerance:
            column = "early" if miss < 0 else "late"
            yield column, f"{column} by {seconds(abs(miss))} s"
    earlier.append(frame)


def model(senders, ignore, lines):
    """Returns the report's list of faults, a tally for each sender, and how many frames are ignored."""
    by_name, is_timed = {it["name"]: it for it in senders}, any("period_ms" in it for it in senders)
    tallies = {name: dict.fromkeys(COUNTS, 0) for name in by_name}
    earlier, heard = collections.defaultdict(list), collections.defaultdict(list)
    listed, times, ignored = [], [], 0
    numbered = [(at + 1, text.split()) for at, text in enumerate(lines) if text]
    for number, (line_number, (written, name, *digits)) in enumerate(numbered, 1):
        time = Fraction(math.floor(Fraction(written) * 10**6), 10**6)
        place, body = f"frame {number}, line {line_number}", bytes.fromhex("".join(digits))
        if is_timed and time >= 10**12:
            listed.append(f"{place}: unreadable")
            continue
        times.append(time)
        place += f", time {written}, {name}"
        if name not in by_name:
            if any(fnmatch.fnmatchcase(name, entry) for entry in ignore):
                ignored += 1
            else:
                listed.append(f"{place}: unknown sender")
            continue

        frame, faults = Frame(place, time, body[0] if body else None, body[1:2]), []
        heard[name].append(frame)
        if not body:
            faults.append(("wrong_length", "wrong length, 0 bytes instead of 3"))
        else:
            if body[2] != (right := ~sum(body[:2]) & 255):
                faults.append(("bad_checksum", f"bad checksum, {body[2]:02x} instead of {right:02x}"))
            faults += judge(by_name[name], earlier[name], frame, tallies[name])
        listed += [f"{place}: {words}" for _, words in faults]
        tallies[name][faults[0][0] if faults else "ok"] += 1

    for name, sender in by_name.items():
        if "period_ms" in sender and heard[name]:
            in_time_order = sorted(heard[name], key=lambda it: it.time)  # Ties keep the file's order.
            first, last = in_time_order[0], in_time_order[-1]
            ends = [("first", first, first.time - min(times)), ("last", last, max(times) - last.time)]
            for edge, frame, length in ends:
                if length > sum(pace_of(sender)):
                    listed.append(f"{frame.place}: silent for the {edge} {seconds(length)} s")
                    tallies[name]["silences"] += 1
    return listed, tallies, ignored


def unruly_sender(rng, sender):
    """Yields its lines, with times on and around each of the rules' edges."""
    period, tolerance = pace_of({"period_ms": 10} | sender)
    time, count, data_cycle = 1_700_000_000 + rng.randrange(4) * period, 20, rng.choice([1, 2, 16, 251])
    for _ in range(rng.choice([0, 1, 5, 100, 100])):
        steps = rng.choice([1] * 12 + [0, 2, 16, 17, rng.randrange(50), rng.randrange(-17, 0)])
        periods = rng.choice([max(steps, 0)] * 12 + [-1, 1, steps + 16, rng.randrange(40)])
        if rng.randrange(100) == 0:
            steps = periods = 86_400 // period + rng.randrange(2)
        edge = rng.choice([0] * 6 + [tolerance, -tolerance, period / 2, -period / 2])
        time += periods * period + edge + Fraction(rng.choice([0, 0, 1, -1]), 10**6)
        shown = count + steps
        count = max(count, shown)
        body = bytes([shown % 16, rng.choice([shown % data_cycle] * 20 + [255])])
        digits = rng.choice([f"{body.hex()}{~sum(body) & 255:02x}"] * 40 + ["", body.hex() + "00"])
        written = seconds(time + (rng.randrange(200) == 0) * 10**12) + rng.choice(["", "9"])
        yield f"{written} {sender['name']} {digits}"


with Service() as service:
    seen = collections.Counter()
    for seed in range(300):
        rng = random.Random(seed)
        senders = [layout(name, 3) for name in ("steer", "brake", "horn", "stranger")]
        for sender in senders:
            if rng.randrange(3):
                sender["period_ms"] = rng.choice([1, 7, 10, 60_000])
                sender |= rng.choice([{}, {"tolerance_percent": rng.choice([0, 33, 50, 100])}])
        streams = [list(unruly_sender(rng, sender)) for sender in senders] + [[""] * 3]
        turns = [stream for stream in map(collections.deque, streams) for _ in stream]
        lines = [stream.popleft() for stream in rng.sample(turns, len(turns))]
        senders.pop()
        entries = "stranger stranger* st* * Stranger strange strangers* ranger* brake".split()
        schema = {"senders": senders} | rng.choice([{}, {"ignore": rng.choices(entries, k=rng.randrange(4))}])

        version = service.call("POST", service.team + "/schemas", schema)["version"]
        run = service.upload("\n".join(lines).encode(), schema=version)
        shown = service.mailed(run)
        report = gzip.decompress(service.request("GET", run + "/report")).decode().splitlines()
        listed, tallies, ignored = model(senders, schema.get("ignore", []), lines)
        assert [text for text in report if text.startswith("frame ")] == listed, seed
        assert {it["name"]: it["tally"] for it in shown["tally"]["senders"]} == tallies, seed
        assert shown["tally"]["total"]["ignored"] == ignored, seed
        seen.update(shown["tally"]["total"])

    assert all(seen[count] >= 100 for count in COUNTS), seen
