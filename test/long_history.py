#!/usr/bin/env python3
"""Checks that the built server, with its default limits, can hold a ballot after 400 have ended.

Each of those froze 2,000 boats, so together they're more than one request's memory. If
EARLIER_PROGRAM names a release that they stopped, a member first stops that one, and PROGRAM starts
on what it saved. slow/stuck_club.sh does that.
"""
import contextlib
import http.client
import json
import os
import re
import subprocess
import tempfile
import time
import uuid

PORT = int(os.environ["PORT"])
PASSWORD = "a-password"


class Refused(Exception):
    pass


class Client:
    def __init__(self, name=None):
        self.connection = http.client.HTTPConnection("127.0.0.1", PORT, timeout=60)
        self.cookies = {}
        if name:
            self.call("account/sign_in", email=f"{name}@example.com", password=PASSWORD)

    def call(self, export, **arguments):
        self.connection.request("POST", f"/_calls/{export}", json.dumps(arguments), {
            "content-type": "application/json",
            "idempotency-key": str(uuid.uuid4()),
            "cookie": "; ".join(self.cookies.values()),
        })
        reply = self.connection.getresponse()
        body = reply.read().decode()
        if reply.status >= 300:
            raise Refused(f"{export}: {reply.status} {body}")
        for line in reply.headers.get_all("set-cookie", []):
            self.cookies[line.split("=")[0]] = line.split(";")[0]
        return json.loads(body or "null")

    def register(self, name, length):
        figures = {"length": length, "weight": 4000, "sail_area": 6000}
        details = {"name": name, "sail_number": "", "measurements": figures}
        return self.call("boats/register", class_id="general", details=details), details

    def remove(self, boats):
        for boat_id, details in boats:
            self.call("boats/remove", id=boat_id, seen=details)

    def propose(self, max_length, excluded_ids=()):
        limit = {"measure": "length", "bound": "maximum", "amount": max_length}
        seen = {"class_id": "general", "limit": limit, "excluded_ids": list(excluded_ids)}
        return self.call("proposing/propose", seen=seen, reason="")

    def open_and_withdraw(self):
        number = self.propose(1200)
        self.call("ending/withdraw", number=number)
        return number


def wait_for_log(pattern):
    for _ in range(600):
        with open("server.log") as log:
            if found := re.search(pattern, log.read(), re.DOTALL):
                return found
        time.sleep(0.1)
    raise TimeoutError(f"the server never logged {pattern}")


@contextlib.contextmanager
def serving(program):
    settings = {"ADMIN_EMAIL": "m@example.com", "ADMIN_PASSWORD": PASSWORD, "SMTP": "log"}
    with open("server.log", "w") as log:
        server = subprocess.Popen([program], env=os.environ | settings, stdout=log, stderr=log)
    try:
        wait_for_log("listening")
        yield
    finally:
        server.terminate()
        server.wait()


def set_up_club():
    owners = [("ann", "Osprey", 1100), ("bo", "Tern", 1100), ("cy", "Wren", 950)]
    for name, boat, length in owners:
        Client("m").call("people/invite", name=name, email=f"{name}@example.com", role="member")
        code = wait_for_log(rf"{name}@example\.com.*?/reset#([\w-]+)")[1]
        Client().call("reset/set_password", code=code, password=PASSWORD)
        Client(name).register(boat, length)


# Each of these returns the number of the last ballot.
def fill_history():
    measurer = Client("m")
    boats = [measurer.register(f"Boat {i}", 900) for i in range(2000)]
    numbers = [measurer.open_and_withdraw() for _ in range(400)]
    measurer.remove(boats)
    return numbers[-1]


def stop_all_ballots():
    ann, measurer = Client("ann"), Client("m")
    boats = [ann.register(f"Boat {i}", 900) for i in range(2000)]
    for left in [200, 20, 0]:
        try:
            for _ in range(1000):
                last = ann.open_and_withdraw()
            raise AssertionError("this release was never stopped")
        except Refused as refusal:
            assert "memory limit" in str(refusal), refusal
        ann.remove(boats[left:])
        del boats[left:]
    [account] = [person for person in measurer.call("people/list") if person["name"] == "ann"]
    measurer.call("people/set_disabled", id=account["id"], is_disabled=True)
    return last


def hold_a_ballot(last):
    bo, cy, measurer = Client("bo"), Client("cy"), Client("m")
    assert bo.call("ballots/overview")["open"] == []
    history = bo.call("history/past_ballots", query={})
    assert history["total"] == history["rows"][0]["number"] == last
    assert bo.call("proposing/open_ballots") == []
    assert len(bo.call("ballots/page", number=1)["ballot"]["fleet"]) == 2003
    for number in [1, last]:
        assert bo.call("ballots/page", number=number)["ballot"]["stage"] == "withdrawn"

    osprey, tern, _ = bo.call("boats/fleet")["boats"]
    for boat in [osprey, tern]:
        seen = {"measurements": boat["details"]["measurements"], "measured_at": boat["measured_at"]}
        measurer.call("boats/confirm", id=boat["id"], seen=seen)

    listed = [osprey["id"], tern["id"]]
    number = bo.propose(1000, listed)
    assert number == last + 1
    for voter in [bo, cy]:
        voter.call("voting/vote", number=number, choice="yes")
    count = {"yes": 2, "no": 0, "abstentions": 0, "boats": 2, "owners": 2, "owners_for": 1}
    measurer.call("ending/close", seen={"number": number, "count": count, "excluded_ids": listed})

    [rule] = bo.call("boats/fleet")["classes"][0]["rulebook"]["rules"]
    assert rule["limit"]["amount"] == 1000
    assert rule["exemptions"] == {boat_id: {"figure": 1100, "ballot": number} for boat_id in listed}


with tempfile.TemporaryDirectory() as folder:
    os.chdir(folder)
    earlier = os.environ.get("EARLIER_PROGRAM")
    with serving(earlier or os.environ["PROGRAM"]):
        set_up_club()
        last_ballot = stop_all_ballots() if earlier else fill_history()
    with serving(os.environ["PROGRAM"]):
        hold_a_ballot(last_ballot)
