#!/usr/bin/env python3
"""Starts the built server on a store that was saved before weeks had a minimum of leaves, and
before people's names had to differ. It has one bay, and settings of the grower's own. ann@ and bo@
are both called Ann, cy@ is called Cy, and di@ has been invited as Cy too."""
import json
import os
import subprocess
import tarfile
import time
from pathlib import Path
from urllib.error import HTTPError
from urllib.request import HTTPCookieProcessor, ProxyHandler, Request, build_opener
from uuid import uuid4

URL = os.environ["URL"]


class Person:
    def __init__(self, login):
        self.browser = build_opener(ProxyHandler({}), HTTPCookieProcessor())
        self.call("account/sign_in", email=f"{login}@example.com", password="a-long-password")

    def call(self, export, **arguments):
        key = str(uuid4())
        headers = {"content-type": "application/json", "idempotency-key": key, "origin": URL}
        request = Request(f"{URL}/_calls/{export}", json.dumps(arguments).encode(), headers)
        with self.browser.open(request, timeout=60) as reply:
            return json.loads(reply.read() or "null")

    # Returns the new name, or else why it was refused.
    def rename(self, name):
        change = {"was": self.call("account/me")["name"], "now": name}
        try:
            return self.call("account/rename", name=change)
        except HTTPError as error:
            return json.loads(error.read())["message"]


def wait_for_server():
    for _ in range(300):
        try:
            return build_opener(ProxyHandler({})).open(f"{URL}/healthz", timeout=5).close()
        except OSError:
            time.sleep(0.1)
    raise SystemExit("Gave up waiting for the server.")


with tarfile.open(Path(__file__).parent / "samples/older_greenhouse.tar.gz") as sample:
    sample.extractall()

settings = {"DATA_THERE": "1", "SMTP": "log"}
server = subprocess.Popen([os.environ["PROGRAM"]], env=os.environ | settings)
try:
    wait_for_server()
    grower, anns = Person("grower"), [Person("ann"), Person("bo")]
    assert grower.call("greenhouse/settings") == {
        "limits": {"pests_per_predator": 7.5, "waiting_days": 21, "min_leaves": 10},
        "zone": "Atlantic/Reykjavik",
        "pest": "Whitefly",
        "predator": "Macrolophus",
    }

    this_round = grower.call("counts/round")
    place = {"bay_id": this_round["stops"][0]["bay_id"], "day": this_round["today"]}
    for ann in anns:
        ann.call("counts/add", report={**place, "leaves": 5, "pests": 1, "predators": 1})
        assert ann.rename("Ann") == "Ann"
        assert ann.rename("Cy") == "Someone else already has that name."
    for ann, name in zip(anns, ["Ann A", "Ann B"]):
        assert ann.rename(name) == name

    counts = grower.call("progress/history", id=place["bay_id"], span="quarter")["counts"]
    assert [count["author"] for count in counts] == ["Ann B", "Ann A"]
    grower.call("people/invite", name="Cy", email="di@example.com", role="worker")
finally:
    server.kill()
    server.wait()
