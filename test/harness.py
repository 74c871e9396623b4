"""Runs the built server beside a mail relay, for the scripts here and in slow/."""
import collections
import email
import email.policy
import http.client
import json
import os
import queue
import socketserver
import subprocess
import threading
import time

# The reply to an upload or a rerun. It has the run's path if one was started, and otherwise an error.
Answer = collections.namedtuple("Answer", "status error run")


class Relay(socketserver.ThreadingTCPServer):
    daemon_threads = True

    def __init__(self):
        super().__init__(("127.0.0.1", 0), RelaySession)
        self.mails = queue.Queue()
        self.max_bytes = 25_000_000
        self.attachment_refusal = None  # the reply to any mail that has an attachment
        self.hesitate = lambda: None  # This runs before each reply but the one that takes a mail.
        threading.Thread(target=self.serve_forever, daemon=True).start()

    def next_mail(self, seconds=120):
        return self.mails.get(timeout=seconds)


class RelaySession(socketserver.StreamRequestHandler):
    def handle(self):
        self.hesitate = self.server.hesitate
        self.reply("220 ready")
        for command in self.rfile:
            if command.startswith(b"QUIT"):
                return
            self.receive() if command.startswith(b"DATA") else self.reply("250 ok")

    def reply(self, text):
        self.hesitate()
        self.wfile.write(f"{text}\r\n".encode())

    def receive(self):
        self.reply("354 go on")
        data = bytearray()
        for line in self.rfile:
            if line != b".\r\n":
                data += line.removeprefix(b".")
            elif len(data) > self.server.max_bytes:
                return self.reply("552 5.3.4 message too big")
            elif self.server.attachment_refusal and b"filename=" in data:
                return self.reply(self.server.attachment_refusal)
            else:
                self.server.mails.put(email.message_from_bytes(data, policy=email.policy.default))
                return self.wfile.write(b"250 ok\r\n")


class Service:
    """A running server, and a client who is signed in and has a team."""

    def __enter__(self):
        self.relay, self.headers = Relay(), {}
        self.start()
        try:
            self.headers = self.sign_up("ann@example.com")
            self.team = self.start_team("Chassis")
        except BaseException:
            self.kill()
            raise
        return self

    def __exit__(self, *_):
        self.server.terminate()
        assert self.server.wait(60) == 0, "the server didn't stop cleanly"

    def start(self):
        relay = f"127.0.0.1:{self.relay.server_address[1]}"
        settings = {"SMTP": relay, "SMTP_TLS": "false", "MAIL_FROM": "rig@example.com"}
        self.server = subprocess.Popen(
            os.environ["PROGRAM"], env=os.environ | settings, stdout=subprocess.PIPE
        )
        assert self.server.stdout.readline(), "the server didn't start"

    def sign_up(self, address):
        """Returns the headers that sign their requests in."""
        self.call("POST", "/codes", {"email": address})
        code = self.relay.next_mail().get_content().split()[-1]
        login = {"email": address, "code": code, "password": "a long password"}
        return {"Authorization": "Bearer " + self.call("POST", "/join", login)["token"]}

    def kill(self):
        self.server.kill()
        self.server.wait()

    def send(self, method, path, body=None, headers={}):
        """Returns the reply's status and its body."""
        connection = http.client.HTTPConnection("127.0.0.1", int(os.environ["PORT"]), timeout=300)
        connection.request(method, path, body, self.headers | headers)
        reply = connection.getresponse()
        return reply.status, reply.read()

    def request(self, method, path, body=None, headers={}):
        status, reply = self.send(method, path, body, headers)
        assert status < 300, (method, path, status, reply)
        return reply

    def call(self, method, path, value=None):
        body = None if value is None else json.dumps(value, indent=4)
        return json.loads(self.request(method, path, body, {"Content-Type": "application/json"}) or "{}")

    def start_team(self, name):
        """Returns the team's path."""
        return "/teams/" + self.call("POST", "/teams", {"name": name})["id"]

    def try_upload(self, chunks, schema=1, headers={}, team=None):
        return self._try_run(f"{team or self.team}/logs?name=rig.log&schema={schema}", chunks, headers)

    def try_rerun(self, log, schema=1):
        return self._try_run(log + "/runs", json.dumps({"schema": schema}), {"Content-Type": "application/json"})

    def _try_run(self, path, body, headers):
        status, reply = self.send("POST", path, body, headers)
        fields, team = json.loads(reply), path.split("/logs")[0]
        if status != 202:
            return Answer(status, fields["error"], None)
        return Answer(status, None, f"{team}/logs/{fields['log']}/runs/{fields['run']}")

    def upload(self, chunks, schema=1, headers={}):
        return started(self.try_upload(chunks, schema, headers))

    def rerun(self, log, schema):
        return started(self.try_rerun(log, schema))

    def mailed(self, run, seconds=120):
        """Returns the run, once its mail has been dealt with."""
        deadline = time.monotonic() + seconds
        while (shown := self.call("GET", run))["mail"] == "pending":
            assert time.monotonic() < deadline, shown
            time.sleep(0.1)
        return shown


def started(answer):
    """Returns the run's path."""
    assert answer.run, answer
    return answer.run


def log_of(run):
    return run.split("/runs/")[0]


def layout(name, length):
    return {"name": name, "length": length, "counter_byte": 0, "checksum_byte": length - 1}


def line(seconds, name, count, data):
    body = bytes([count % 16]) + data
    return f"{seconds:.6f} {name} {body.hex()}{~sum(body) & 255:02x}\n".encode()
