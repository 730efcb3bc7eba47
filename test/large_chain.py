#!/usr/bin/env python3
"""Enters a chain of 1,000 businesses into the built server, restarts it, and reads the chain back.

Ten of its suppliers then name 360 new addresses each, and the brand sends the forms that are held.
"""
import email.policy
import http.cookiejar
import json
import os
import socketserver
import subprocess
import threading
import time
import urllib.error
import urllib.request
import uuid

URL = os.environ["URL"]
TIER_SIZES = [200, 400, 300, 99, 1]  # from the factories to the one mill behind them all
REFUSED = "new-0-7@example.com"
mails = []  # each one's address and text


class Relay(socketserver.StreamRequestHandler):
    def handle(self):
        self.wfile.write(b"220 ready\r\n")
        for line in self.rfile:
            if line.startswith(b"QUIT"):
                return
            if line.startswith(b"DATA"):
                self.wfile.write(b"354 go on\r\n")
                text = b"".join(iter(lambda: self.rfile.readline() or b".\r\n", b".\r\n"))
                mail = email.message_from_bytes(text, policy=email.policy.default)
                mails.append((str(mail["to"]), mail.get_content()))
            self.wfile.write(b"550 5.1.1 no such user\r\n" if REFUSED.encode() in line else b"250 ok\r\n")


def new_browser():
    return urllib.request.build_opener(urllib.request.HTTPCookieProcessor(http.cookiejar.CookieJar()))


browser = new_browser()
socketserver.ThreadingTCPServer.request_queue_size = 64
relay = socketserver.ThreadingTCPServer(("127.0.0.1", 0), Relay)
relay.daemon_threads = True
threading.Thread(target=relay.serve_forever, daemon=True).start()


def start_server():
    settings = {"ADMIN_EMAIL": "admin@example.com", "ADMIN_PASSWORD": "a-password", "DATA": "data"}
    settings |= {"SMTP": f"127.0.0.1:{relay.server_address[1]}", "MAIL_FROM": "app@example.com", "SITE_URL": URL}
    server = subprocess.Popen(
        [os.environ["PROGRAM"]], env=os.environ | settings, stdout=subprocess.DEVNULL, stderr=subprocess.DEVNULL
    )
    for _ in range(600):
        try:
            browser.open(f"{URL}/healthz")
            return server
        except OSError:
            time.sleep(0.1)
    server.kill()
    raise SystemExit("the server didn't start")


def call(export, by=browser, **arguments):
    headers = {"content-type": "application/json", "origin": URL, "idempotency-key": str(uuid.uuid4())}
    request = urllib.request.Request(f"{URL}/_calls/{export}", json.dumps(arguments).encode(), headers)
    return json.loads(by.open(request).read() or "null")


def name_of(tier, number):
    return f"t{tier}-{number}"


def answer(business, source_names):
    sources = [{"id": i, "name": name, "address": f"{name}@example.com"} for i, name in enumerate(source_names)]
    supply = {"buys": [{"id": 0, "name": "Cloth", "sources": sources}]}
    call("on_behalf/answer", id=business["id"], answer={"now": {"name": business["name"], "supply": supply}})


def businesses_by_name():
    return {business["name"]: business for business in call("mapping/whole_chain")["businesses"]}


def sources_of(tier, number):
    if tier + 1 == len(TIER_SIZES):
        return []
    return sorted({name_of(tier + 1, (2 * number + offset) % TIER_SIZES[tier + 1]) for offset in (0, 1)})


def enter_chain():
    call("account/sign_in", email="admin@example.com", password="a-password")
    call("brand/rename", name={"now": "Heron"})
    for number in range(TIER_SIZES[0]):
        call("factories/add", name=name_of(0, number), address=f"{name_of(0, number)}@example.com")
    for tier, size in enumerate(TIER_SIZES[:-1]):
        known = businesses_by_name()
        for number in range(size):
            answer(known[name_of(tier, number)], sources_of(tier, number))


def check_chain():
    known = businesses_by_name()
    assert len(known) == sum(TIER_SIZES), len(known)
    names = list(known)  # by position
    for tier, size in enumerate(TIER_SIZES):
        for number in range(size):
            business = known[name_of(tier, number)]
            sources = [names[it["position"]] for material in business["materials"] for it in material["sources"]]
            assert sources == sources_of(tier, number) and business["is_factory"] == (tier == 0), business
    try:
        answer(known[name_of(4, 0)], [name_of(0, 199)])
    except urllib.error.HTTPError as refusal:
        assert b"supply loop" in refusal.read()
    else:
        raise SystemExit("a loop through the whole chain was accepted")


def wait_for(find):
    for _ in range(600):
        if found := find():
            return found
        time.sleep(0.1)
    raise SystemExit("the mail didn't come")


def joined(name):
    contact, address = new_browser(), f"{name}@example.com"
    person = {"name": name, "email": address, "password": "a-password"}
    try:
        call("account/join", by=contact, **person)
    except urllib.error.HTTPError:
        pass  # It asks for the code.
    code = wait_for(lambda: [text.split()[0] for to, text in mails if to == address and "/form" not in text])
    call("account/join", by=contact, code=code[0], **person)
    return contact


def new_forms():
    return sorted(to for to, _ in mails if to.startswith("new-"))


def with_delivery(delivery):
    return [it for it in call("mapping/whole_chain")["businesses"] if it["delivery"] == delivery]


def flood_with_addresses():
    named = []
    for number in range(10):
        contact, names = joined(name_of(0, number)), [f"new-{number}-{i}" for i in range(360)]
        sources = [{"id": i, "name": name, "address": f"{name}@example.com"} for i, name in enumerate(names)]
        materials = [{"id": i, "name": f"Cloth {i}", "sources": sources[12 * i : 12 * i + 12]} for i in range(30)]
        saved = call("forms/mine", by=contact)["open"]["answer"]
        call("forms/answer", by=contact, answer={"was": saved, "now": {**saved, "supply": {"buys": materials}}})
        named += [it["address"] for it in sources]

    held = with_delivery("held")
    assert sorted(it["address"] for it in held) == sorted(named[500:])
    wait_for(lambda: len(new_forms()) >= 499 and with_delivery("failed"))
    assert new_forms() == sorted(set(named[:500]) - {REFUSED})
    assert [call("holds/send", ids=[it["id"] for it in held]) for _ in range(2)] == [3100, 0]
    wait_for(lambda: len(new_forms()) >= 3599)
    assert new_forms() == sorted(set(named) - {REFUSED})
    assert [it["address"] for it in with_delivery("failed")] == [REFUSED]

    [group] = call("duplicates/suggestions")  # They're all at example.com.
    assert len(group["ids"]) == len(businesses_by_name())
    call("duplicates/dismiss_group", ids=group["ids"])
    assert call("duplicates/suggestions") == []


for step in (enter_chain, check_chain, flood_with_addresses):
    server = start_server()
    try:
        step()
    finally:
        server.terminate()
        server.wait()
