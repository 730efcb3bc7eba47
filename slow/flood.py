#!/usr/bin/env python3
"""Has 100 factories name 360 new addresses each, and the brand send the forms that are held.

The mail goes to a real relay, which refuses one address. Run `stet build` first.
"""
import email.policy
import os
import pathlib
import socketserver
import sys
import tempfile
import threading
import time
import urllib.error

PROJECT = pathlib.Path(__file__).resolve().parent.parent
sys.path.append(str(PROJECT / "test"))
from built_server import ADMIN, Browser, running

PORT = os.environ.get("PORT", "18080")
URL = f"http://127.0.0.1:{PORT}"
FACTORIES = 100
REFUSED = "new-0-7@example.com"
admin = Browser(URL)
mails = []  # each one's address and text


class Relay(socketserver.StreamRequestHandler):
    def handle(self):
        self.wfile.write(b"220 ready\r\n")
        for line in self.rfile:
            if line.startswith(b"QUIT"):
                return
            if line.startswith(b"DATA"):
                self.wfile.write(b"354 go on\r\n")
                text = b"".join(iter(lambda: self.rfile.readline() or b".\r\n", b".\r\n"))
                mail = email.message_from_bytes(text, policy=email.policy.default)
                mails.append((str(mail["to"]), mail.get_content()))
            self.wfile.write(b"550 5.1.1 no such user\r\n" if REFUSED.encode() in line else b"250 ok\r\n")


socketserver.ThreadingTCPServer.request_queue_size = 64
relay = socketserver.ThreadingTCPServer(("127.0.0.1", 0), Relay)
relay.daemon_threads = True
threading.Thread(target=relay.serve_forever, daemon=True).start()


def wait_for(find):
    for _ in range(6000):
        if found := find():
            return found
        time.sleep(0.1)
    raise SystemExit("the mail didn't come")


def joined(name):
    contact, address = Browser(URL), f"{name}@example.com"
    person = {"name": name, "email": address, "password": "a-password"}
    try:
        contact.call("account/join", **person)
    except urllib.error.HTTPError:
        pass  # It asks for the code.
    code = wait_for(lambda: [text.split()[0] for to, text in mails if to == address and "/form" not in text])
    contact.call("account/join", code=code[0], **person)
    return contact


def new_forms():
    return sorted(to for to, _ in mails if to.startswith("new-"))


def with_delivery(delivery):
    return [it for it in admin.call("mapping/whole_chain")["businesses"] if it["delivery"] == delivery]


def flood_with_addresses():
    admin.call("account/sign_in", **ADMIN)
    admin.call("brand/rename", name={"now": "Heron"})
    named = []
    for number in range(FACTORIES):
        factory = f"factory-{number}"
        admin.call("factories/add", name=factory, address=f"{factory}@example.com")
        names = [f"new-{number}-{i}" for i in range(360)]
        sources = [{"id": i, "name": name, "address": f"{name}@example.com"} for i, name in enumerate(names)]
        materials = [{"id": i, "name": f"Cloth {i}", "sources": sources[12 * i : 12 * i + 12]} for i in range(30)]
        joined(factory).call("forms/answer", answer={"now": {"name": factory, "supply": {"buys": materials}}})
        named += [it["address"] for it in sources]

    held = with_delivery("held")
    assert sorted(it["address"] for it in held) == sorted(named[500:])
    wait_for(lambda: len(new_forms()) >= 499 and with_delivery("failed"))
    assert new_forms() == sorted(set(named[:500]) - {REFUSED})
    assert [admin.call("holds/send", ids=[it["id"] for it in held]) for _ in range(2)] == [len(named) - 500, 0]
    wait_for(lambda: len(new_forms()) >= len(named) - 1)
    assert new_forms() == sorted(set(named) - {REFUSED})
    assert [it["address"] for it in with_delivery("failed")] == [REFUSED]

    # They're all at example.com, and there are pairs among them, such as new-1-11 and new-11-1.
    group, *pairs = admin.call("duplicates/suggestions")
    assert pairs and all(len(it["ids"]) == 2 and it["likeness"] == "name" for it in pairs)
    assert len(group["ids"]) == FACTORIES + len(named)
    admin.call("duplicates/dismiss_group", ids=group["ids"])
    assert admin.call("duplicates/suggestions") == []


with tempfile.TemporaryDirectory() as data:
    settings = {"SMTP": f"127.0.0.1:{relay.server_address[1]}", "MAIL_FROM": "app@example.com", "SITE_URL": URL}
    with running(PROJECT / "tmp/main", URL, settings | {"DATA": data, "PORT": PORT}):
        flood_with_addresses()
print("passed")
