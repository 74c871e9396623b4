#!/usr/bin/env python3
"""Has the relay refuse reports but take other mail, which a scene's relay can't do."""
from harness import Service, layout

with Service() as service:
    service.call("POST", service.team + "/schemas", {"senders": [layout("brake", 3)]})

    service.relay.attachment_refusal = "554 5.7.1 attachments aren't allowed"
    run = service.upload(b"?")
    assert service.mailed(run, seconds=30)["mail"] == "sent_without_report"
    assert run + "/report" in service.relay.next_mail().get_content()
