#!/usr/bin/env python3
"""Gives the built server a year of counts for a large greenhouse, restarts it, and compares its
advice with a plain model that shares none of its code."""
import datetime
import json
import os
import random
import subprocess
import time
import uuid
from concurrent.futures import ThreadPoolExecutor
from fractions import Fraction
from urllib.request import HTTPCookieProcessor, ProxyHandler, Request, build_opener

BAYS, WEEKS, COUNTS_PER_WEEK = 40, 52, 3
RATIO, WAITING_DAYS = 10, 14
GROWER = {"email": "grower@example.com", "password": "a-long-password"}
URL = os.environ["URL"]
browser = build_opener(ProxyHandler({}), HTTPCookieProcessor())


def call(export, **arguments):
    key = str(uuid.uuid4())
    headers = {"content-type": "application/json", "idempotency-key": key, "origin": URL}
    request = Request(f"{URL}/_calls/{export}", json.dumps(arguments).encode(), headers)
    with browser.open(request, timeout=60) as reply:
        return json.loads(reply.read() or "null")


def start():
    settings = {"ADMIN_EMAIL": GROWER["email"], "ADMIN_PASSWORD": GROWER["password"]}
    program = os.environ["PROGRAM"]
    server = subprocess.Popen([program], env=os.environ | settings, stderr=subprocess.DEVNULL)
    for _ in range(300):
        try:
            browser.open(f"{URL}/healthz", timeout=5).close()
            return server
        except OSError:
            time.sleep(0.1)
    server.kill()
    raise SystemExit("The server didn't start.")


def make_bay(number, today, rng):
    bay_id = call("bays/add", name=f"Bay {number}")
    reports = [
        {
            "bay_id": bay_id,
            "day": str(today - datetime.timedelta(days=rng.randrange(7 * WEEKS))),
            "leaves": rng.randint(1, 100),
            "pests": rng.randint(0, 200),
            "predators": rng.choice([0, rng.randint(0, 25)]),
            "note": "",
        }
        for _ in range(WEEKS * COUNTS_PER_WEEK)
    ]
    released = today - datetime.timedelta(days=rng.randrange(40))
    seen = {"bay_id": bay_id, "last_release_id": None}
    call("releases/record", seen=seen, details={"day": str(released), "predators": 500, "note": ""})
    return bay_id, reports, released


def totals(rows):
    return tuple(sum(row[kind] for row in rows) for kind in ("leaves", "pests", "predators"))


def pooled(reports):
    weeks = {}
    for report in reports:
        week = datetime.date.fromisoformat(report["day"]).isocalendar()[:2]
        weeks.setdefault(week, []).append(report)
    return [totals(weeks[week]) for week in sorted(weeks)]


def needs_release(weeks, released, today):
    (earlier_leaves, earlier_pests, _), (leaves, pests, predators) = weeks[-2:]
    is_rising = Fraction(pests, leaves) > Fraction(earlier_pests, earlier_leaves)
    too_few = pests > 0 and (predators == 0 or Fraction(pests, predators) > RATIO)
    return is_rising and too_few and (today - released).days >= WAITING_DAYS


def check(bays):
    overview = call("progress/overview")
    today = datetime.date.fromisoformat(overview["today"])
    assert len(overview["bays"]) == BAYS
    for shown, (bay_id, reports, released) in zip(overview["bays"], bays):
        weeks = pooled(reports)
        history = call("progress/history", id=bay_id, span="everything")
        assert [totals([week]) for week in history["bay"]["weeks"]] == weeks
        assert shown["id"] == bay_id and shown["advice"] == history["bay"]["advice"]
        is_recommended = shown["advice"]["status"] == "needs_release"
        assert is_recommended == needs_release(weeks, released, today)


server = start()
try:
    call("account/sign_in", **GROWER)
    first_day = datetime.date.fromisoformat(call("counts/round")["today"])
    rng = random.Random(1)
    bays = [make_bay(number, first_day, rng) for number in range(1, BAYS + 1)]
    with ThreadPoolExecutor(8) as workers:
        everything = [report for _, reports, _ in bays for report in reports]
        list(workers.map(lambda report: call("counts/add", report=report), everything))

    server.kill()
    server.wait()
    server = start()
    check(bays)
finally:
    server.kill()
    server.wait()
