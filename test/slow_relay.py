#!/usr/bin/env python3
"""Takes an engineer's access away while the relay keeps their mail waiting."""
from harness import Service, layout

with Service() as service:
    service.call("POST", service.team + "/schemas", {"senders": [layout("brake", 3)]})
    bo = service.sign_up("bo@example.com")
    added = service.call("POST", service.team + "/engineers", {"email": "bo@example.com"})

    def remove_bo(step):
        service.relay.before = lambda step: None
        service.call("DELETE", f"{service.team}/engineers/{added['id']}")

    service.relay.before = remove_bo
    assert service.mailed(service.upload(b"?", headers=bo), seconds=30)["mail"] == "not_sent"
    assert service.relay.mails.empty()
