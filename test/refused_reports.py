#!/usr/bin/env python3
"""Has the relay refuse reports but take other mail, which a scene's relay can't do."""
import itertools

from harness import Service, layout

with Service() as service:
    service.call("POST", service.team + "/schemas", {"senders": [layout("brake", 3)]})

    # Relays word a size limit or a ban on attachments in many ways. Any 5xx is a refusal, but for
    # 503 (commands out of order) and 530 (sign in first), which are about the session.
    codes = [500, 501, 521, 541, 550, 551, 552, 553, 554, 556, 571]
    details = ["", "5.0.0", "5.1.1", "5.2.2", "5.2.3", "5.3.4", "5.5.0", "5.6.0", "5.7.0", "5.7.1"]
    for code, detail in itertools.product(codes, details):
        service.relay.attachment_refusal = f"{code} {detail} no attachments"
        run = service.upload(b"?")
        assert service.mailed(run, seconds=30)["mail"] == "sent_without_report", (code, detail)
        summary = service.relay.next_mail().get_content()
        assert "faults in 1 of 1 frame" in summary and run + "/report" in summary, (code, detail)
    assert service.relay.mails.empty()
