#!/usr/bin/env python3
"""Takes an engineer's access away at each point where the relay can keep their mail waiting."""
import itertools
import os
import threading

from harness import Service, layout, log_of

os.environ |= {"MAX_ATTACHMENT_BYTES": "50000", "TEAM_QUOTA_BYTES": "500000"}

# Each kind of mail: how many faults the log has, any refusal, and some words in the mail.
KINDS = [
    (1, None, 'filename="report.txt"'),
    (5_000, None, 'filename="report.txt.gz"'),
    (30_000, None, "Download it"),
    (1, "552 5.3.4 too big", "Download it"),
    (200_000, None, "not checked"),
]


def remove_bo(run):
    service.call("DELETE", f"{service.team}/engineers/{bo_id}")


def delete_log(run):
    service.call("DELETE", log_of(run))


def upload_until_reply(log, number):
    """Returns Bo's run once the relay is about to give this reply, and a way to let it go on."""
    replies, reached, released = itertools.count(), threading.Event(), threading.Event()

    def hesitate():
        if next(replies) == number:
            reached.set()
            released.wait()

    service.relay.hesitate = hesitate
    run = service.upload(log, headers=bo)
    assert reached.wait(60)
    return run, released.set


def add_bo():
    return service.call("POST", service.team + "/engineers", {"email": "bo@example.com"})["id"]


with Service() as service:
    service.call("POST", service.team + "/schemas", {"senders": [layout("brake", 3)]})
    bo, bo_id = service.sign_up("bo@example.com"), add_bo()

    for faults, refusal, words in KINDS:
        service.relay.attachment_refusal = refusal

        # Left alone, the mail comes.
        log, replies = b"?\n" * faults, []
        service.relay.hesitate = lambda: replies.append(None)
        run = service.upload(log, headers=bo)
        assert words in service.relay.next_mail().as_string() and len(replies) >= 5
        delete_log(run)

        for number, take_away in itertools.product(range(len(replies)), [remove_bo, delete_log]):
            case = (faults, words, number, take_away.__name__)
            run, go_on = upload_until_reply(log, number)
            take_away(run)
            go_on()
            if take_away is remove_bo:
                assert service.mailed(run, seconds=30)["mail"] == "not_sent", case
                delete_log(run)
                add_bo()

            # A deleted run can't be watched, so see that a later mail is the next to come.
            service.mailed(service.upload(b"?"))
            assert service.relay.next_mail()["to"] == "ann@example.com", case
