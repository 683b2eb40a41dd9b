#!/usr/bin/env python3
"""Starts the built server on stores that earlier builds saved."""
import shutil
import tarfile
from contextlib import contextmanager
from pathlib import Path

from client import PASSWORD, Person, start_server, stop_server


def rename(person, name):
    change = {"was": person.call("account/me")["name"], "now": name}
    return person.attempt("account/rename", name=change)


def change_account(grower, export, login, **arguments):
    [person] = [it for it in grower.call("people/list") if it["email"] == f"{login}@example.com"]
    return grower.call(f"people/{export}", id=person["id"], seen=person["standing"], **arguments)


@contextmanager
def server_on(name):
    with tarfile.open(Path(__file__).parent / f"samples/{name}.tar.gz") as sample:
        sample.extractall(name)

    server = start_server({"DATA": f"{name}/data", "DATA_THERE": "1"})
    try:
        yield
    finally:
        stop_server(server)
        shutil.rmtree(name)


def first_lists(pest, predator):
    return {
        "pests": [{"name": pest, "ratio": 7.5, "predator_id": 0, "is_retired": False}],
        "predators": [{"name": predator, "waiting_days": 21}],
    }


# This was saved before weeks had a minimum of leaves, and before people's names had to differ. It
# has one bay, and settings of the grower's own. ann@ and bo@ are both called Ann, cy@ is called Cy,
# and di@ has been invited as Cy too.
with server_on("older_greenhouse"):
    grower, *anns = [Person(login).sign_in() for login in ["grower", "ann", "bo"]]
    assert grower.call("greenhouse/settings") == {"min_leaves": 10, "zone": "Atlantic/Reykjavik"}
    assert grower.call("insects/lists") == first_lists("Whitefly", "Macrolophus")

    this_round = grower.call("counts/round")
    place = {"bay_id": this_round["stops"][0]["bay_id"], "day": this_round["today"]}
    for ann in anns:
        ann.call("counts/add", report={**place, "leaves": 5, "pests": [1], "predators": [1]})
        assert rename(ann, "Ann") == "Ann"
        assert rename(ann, "Cy") == "Someone else already has that name."
    for ann, name in zip(anns, ["Ann A", "Ann B"]):
        assert rename(ann, name) == name

    counts = grower.call("progress/history", id=place["bay_id"], span="quarter")["counts"]
    assert [count["author"] for count in counts] == ["Ann B", "Ann A"]
    grower.call("people/invite", name="Cy", email="di@example.com", role="worker")


def columns(rows, fields):
    return [tuple(row[field] for field in fields.split()) for row in rows]


# This was saved when a greenhouse had one pest, and its predator has no name. The weeks and the
# statuses here are those that its build showed.
with server_on("one_pest"):
    grower = Person("grower").sign_in()
    assert grower.call("greenhouse/settings") == {"min_leaves": 20, "zone": "UTC"}
    assert grower.call("insects/lists") == first_lists("Whitefly", "Predators")
    bays = grower.call("progress/overview")["bays"]
    assert columns(bays, "name status") == [("North", "needs_release"), ("South", "needs_count")]
    releases = columns(grower.call("releases/list"), "bay day predator predators note")
    assert releases == [("North", "2026-12-01", "Predators", 1500, "Batch 7")]

    eaten_by = {"new": {"name": "Phytoseiulus", "waiting_days": 365}}
    grower.call("insects/add_pest", name="Mites", ratio=5, eaten_by=eaten_by)
    history = grower.call("progress/history", id=bays[0]["id"], span="quarter")
    reports = [count["report"] for count in history["counts"]]
    assert columns(reports, "day leaves pests predators note") == [
        ("2026-12-09", 30, [50], [10], ""),
        ("2026-12-07", 20, [30], [0], "By the door"),
        ("2026-11-30", 50, [10], [4], ""),
    ]

    whitefly, mites = history["bay"]["pests"]
    weeks = columns(whitefly["trail"]["weeks"], "monday leaves pests predators")
    assert weeks == [("2026-11-30", 50, 10, 4), ("2026-12-07", 50, 80, 10)]
    assert whitefly["release_days"] == ["2026-12-01"]
    assert mites["trail"]["weeks"] == [] and mites["release_days"] == []
    assert (mites["advice"]["status"], mites["advice"]["days_to_wait"]) == ("uncounted", 0)

    # No bay has a date for its crop until it's given one.
    for bay in bays:
        shown = grower.call("progress/history", id=bay["id"], span="quarter")
        assert shown.get("crop_began") is None
    grower.call("crops/begin", bay_id=bays[0]["id"], day={"was": None, "now": history["today"]})
    bays = grower.call("progress/overview")["bays"]
    assert columns(bays, "name status") == [("North", "uncounted"), ("South", "needs_count")]


# This was saved before invitations had senders, by a build whose links were made to last 100 years.
# grower@ and gus@ are growers, and bo@ is a worker. Ivy and Kim are invited as growers, and Jo as a
# worker. The names of Bo, Kim, the bay, the pest and the predator each end in U+2800.
LINKS = {"ivy": "c7cb28c4493bd96ba338049bdacfd76n", "jo": "09c2fd9d9fb59e1349647e1cd8dbc4cn"}

for remover, removed, export, change in [
    ("grower", "gus", "set_disabled", {"is_disabled": True}),
    ("gus", "grower", "set_disabled", {"is_disabled": True}),
    ("grower", "gus", "set_role", {"role": "worker"}),
]:
    with server_on("unknown_senders"):
        grower = Person(remover).sign_in()
        grower.call("reset/set_password", code=LINKS["ivy"], password=PASSWORD)
        grower.call("people/invite", name="Max", email="max@example.com", role="worker")

        # A worker can't have sent an invitation, and nor can someone who's only invited.
        assert change_account(grower, export, "bo", **change) == []
        assert change_account(grower, export, "kim", **change) == []

        assert change_account(grower, export, removed, **change) == ["Jo", "Kim\u2800"]
        refusal = grower.attempt("reset/set_password", code=LINKS["jo"], password=PASSWORD)
        assert refusal == "This link has been used or has expired."
        names = [person["name"] for person in Person("ivy").sign_in().call("people/list")]
        assert names == ["Grower", "Gus", "Bo\u2800", "Ivy", "Max"]

# Each of those names works as it did, and may be kept, but not taken again once it's changed.
with server_on("unknown_senders"):
    grower, bo = Person("grower").sign_in(), Person("bo").sign_in()
    hidden = "That name has a hidden character (U+2800). Clear it and type it again."
    [bay], today = grower.call("bays/list"), bo.call("counts/round")["today"]
    report = {"bay_id": bay["id"], "day": today, "leaves": 50, "pests": [20], "predators": [2]}
    bo.call("counts/add", report=report)
    [count] = bo.call("progress/history", id=bay["id"], span="quarter")["counts"]
    assert (bay["name"], count["author"]) == ("North\u2800", "Bo\u2800")

    pest = {"name": "Whitefly\u2800", "ratio": 10}
    predator = {"name": "Macrolophus\u2800", "waiting_days": 14}
    for export, was, limit in [
        ("insects/change_pest", pest, {"ratio": 5}),
        ("insects/change_predator", predator, {"waiting_days": 7}),
    ]:
        kept = was | limit
        assert grower.call(export, id=0, change={"was": was, "now": kept}) == kept
        renamed = kept | {"name": "Other\u2800"}
        assert grower.attempt(export, id=0, change={"was": kept, "now": renamed}) == hidden

    for is_retired in (True, False):
        grower.call("bays/set_retired", seen=bay, is_retired=is_retired)
        bay["is_retired"] = is_retired
    grower.call("bays/rename", id=bay["id"], name={"was": bay["name"], "now": bay["name"]})
    assert grower.call("bays/list") == [bay]

    grower.call("people/invite", name="Kim\u2800", email="kim@example.com", role="worker")
    answers = [rename(bo, name) for name in ["Bo\u2800", "Bo", "Bo\u2800"]]
    assert answers == ["Bo\u2800", "Bo", hidden]
