#!/usr/bin/env python3
"""Has four people give the built server a year of counts for a large greenhouse, and then correct,
move and remove them while the grower changes the releases, the bays, their crops, the pests and the
limits. After each round of that, it compares the replies with a plain model that shares none of the
server's code."""
import random
import re
from collections import Counter
from concurrent.futures import ThreadPoolExecutor
from datetime import date, datetime, timedelta, timezone
from fractions import Fraction
from pathlib import Path
from uuid import uuid4

from client import PASSWORD, Person, Refused, start_server, stop_server, wait_for

BAYS, WEEKS, COUNTS_PER_WEEK = 40, 52, 3
# Each round has its own minimum of leaves, and each insect takes its turn at these limits.
LIMITS = [(10, 14, 10), (2.5, 7, 30), (4, 0, 1), (0.1, 365, 100), (1000, 14, 200), (5, 21, 20)]
# Each pest's name and predator, and how often a count looks for it.
PESTS = [("Pests", 0, 0.9), ("Mites", 1, 0.7), ("Tuta", 0, 0.5), ("Thrips", 2, 0.05)]
PREDATORS = ["Predators", "Phytoseiulus", "Amblyseius"]
IN_USE = [{0, 1, 2, 3}, {0, 1}, {1, 2}, {0}, {0, 1, 2}, {2, 3}]  # The pests of each round
SPANS = {"quarter": 13, "half_year": 26, "everything": WEEKS}
LOG = Path("server.log")

# The greenhouse is put where it's about noon, so that the day doesn't change during the run.
NOW = datetime.now(timezone.utc)
ZONE, TODAY = f"Etc/GMT{NOW.hour - 12:+}", NOW.date()

# The model. Each count and release has a note that no other has, and is kept under that.
bays, counts, releases, settings, pests, predators = {}, {}, {}, {}, [], []
crops = {}  # The Monday that each bay's current crop began on, if it has one
rng, seen = random.Random(1), Counter()


# ## The server and its users

grower = Person("Grower")
people = [grower, Person("Ann"), Person("Bo"), Person("Cy")]


def start():
    with LOG.open("a") as log:
        return start_server({"ADMIN_EMAIL": grower.email, "ADMIN_PASSWORD": PASSWORD}, log)


# The server may be partway through writing its log, so this needs the link's closing quote.
def mailed_code(person):
    link = rf'to "{person.email}".*?/reset#([\w.-]+)"'
    return re.findall(link, LOG.read_text(), re.DOTALL)[-1]


def sign_everyone_in():
    grower.sign_in()
    for worker in people[1:]:
        grower.call("people/invite", name=worker.name, email=worker.email, role="worker")
        code = wait_for("a mail", lambda: mailed_code(worker))
        worker.call("reset/set_password", code=code, password=PASSWORD)
        worker.sign_in()


def send_at_once(calls):
    with ThreadPoolExecutor(8) as pool:
        list(pool.map(lambda call: call[0].call(call[1], **call[2]), calls))


# ## Changes, each made to both the server and the model


def day_in(weeks_ago):
    monday = TODAY - timedelta(weeks=weeks_ago, days=TODAY.weekday())
    return str(min(TODAY, monday + timedelta(days=rng.randrange(7))))


# The figures are round, so that weeks are often level, or exactly at the ratio. A correction keeps
# the tallies of insects that are out of use.
def figures(was=None):
    found, eating = [None] * len(pests), [None] * len(predators)
    for pest_id, pest in enumerate(pests):
        if was and pest["is_retired"]:
            found[pest_id] = was["pests"][pest_id]
    while all(found[pest_id] is None for pest_id in pests_in_use()):
        for pest_id in pests_in_use():
            if rng.random() < PESTS[pest_id][2]:
                found[pest_id] = rng.choice([0, 10, 20, 50])

    for pest, tally in zip(pests, found):
        if tally is not None:
            at = pest["predator_id"]
            is_free = at in predators_in_use()
            eating[at] = rng.choice([0, 0, 1, 2, 4, 10]) if is_free else was["predators"][at]
    return {"leaves": rng.choice([10, 10, 20, 90]), "pests": found, "predators": eating}


def pests_in_use():
    return [pest_id for pest_id, pest in enumerate(pests) if not pest["is_retired"]]


def predators_in_use():
    return sorted({pests[pest_id]["predator_id"] for pest_id in pests_in_use()})


def list_pests():
    for name, predator_id, _ in PESTS:
        eaten_by = {"listed": predator_id}
        if predator_id == len(predators):
            predators.append({"name": PREDATORS[predator_id], "waiting_days": 14})
            eaten_by = {"new": predators[-1]}
        if pests:  # A new greenhouse has the first.
            grower.call("insects/add_pest", name=name, ratio=10, eaten_by=eaten_by)
        pests.append({"name": name, "ratio": 10, "predator_id": predator_id, "is_retired": False})


def in_use():
    return [bay_id for bay_id, bay in bays.items() if not bay["is_retired"]]


def add_bay(weeks_ago, found=lambda weeks_ago: {}):
    name = f"Bay {len(bays) + 1}"
    bay_id = grower.call("bays/add", name=name)
    bays[bay_id] = {"id": bay_id, "name": name, "is_retired": False}
    calls = []
    for ago in weeks_ago:
        report = {"bay_id": bay_id, "day": day_in(ago), **figures(), "note": str(uuid4())}
        report |= found(ago)
        author = rng.choice(people)
        counts[report["note"]] = (author, report)
        calls.append((author, "counts/add", {"report": report}))
    send_at_once(calls)
    return bay_id


# It picks from each bay's latest counts, which are the ones that the advice goes by.
def change_counts():
    calls, chosen = [], []
    for bay_id in in_use():
        listed = grower.call("progress/history", id=bay_id, span="everything")["counts"]
        ids = {count["report"]["note"]: count["id"] for count in listed}
        latest = [report for reports in weeks_of(bay_id)[-2:] for report in reports]
        chosen += [(ids[was["note"]], was) for was in latest if rng.random() < 0.4]

    for count_id, was in chosen:
        author, _ = counts.pop(was["note"])
        moves = [{"day": day_in(rng.choice([0, 1, 2, 30]))}, {"bay_id": rng.choice(in_use())}]
        change = rng.choice([figures(was), *moves, None])
        if change is None:
            remover = rng.choice([author, grower])
            calls.append((remover, "counts/remove", {"id": count_id, "seen": was}))
        else:
            counts[was["note"]] = (author, was | change)
            edit = {"was": was, "now": was | change}
            calls.append((author, "counts/correct", {"id": count_id, "change": edit}))
    send_at_once(calls)


def release(bay_id, day, predator_id):
    note = str(uuid4())
    details = {"day": day, "predator_id": predator_id, "predators": 500, "note": note}
    target = grower.call("progress/history", id=bay_id, span="quarter")["bay"]["target"]
    grower.call("releases/record", seen=target, details=details)
    releases[note] = (bay_id, day, PREDATORS[predator_id])


def change_releases():
    for listed in sorted(grower.call("releases/list"), key=lambda listed: listed["id"]):
        if rng.random() < 0.5:
            grower.call("releases/remove", id=listed["id"])
            del releases[listed["note"]]

    for bay_id in in_use():
        for _ in range(rng.randrange(4)):
            predator_id = rng.choice(predators_in_use())
            wait = predators[predator_id]["waiting_days"]
            days_ago = rng.choice([max(wait - 1, 0), wait, rng.randrange(60), rng.randrange(365)])
            release(bay_id, str(TODAY - timedelta(days_ago)), predator_id)


def begin_crop(bay_id, day):
    grower.call("crops/begin", bay_id=bay_id, day={"was": crops.get(bay_id), "now": day})
    crops[bay_id] = monday_of(day)


def change_crops():
    for bay_id, bay in bays.items():
        if bay_id in crops and rng.random() < 0.4:
            grower.call("crops/clear", bay_id=bay_id, seen=crops.pop(bay_id))
        elif not bay["is_retired"] and rng.random() < 0.3:
            begin_crop(bay_id, day_in(rng.choice([0, 1, 1, 2, 3, 20, WEEKS - 1])))


def retire_or_bring_back():
    for bay in bays.values():
        if rng.random() < (0.5 if bay["is_retired"] else 0.1):
            grower.call("bays/set_retired", seen=bay, is_retired=not bay["is_retired"])
            bay["is_retired"] = not bay["is_retired"]


def keep_in_use(pest_ids):
    for is_retired in (False, True):  # In this order, one is always in use.
        for pest_id, pest in enumerate(pests):
            if (pest_id not in pest_ids) == is_retired != pest["is_retired"]:
                grower.call("insects/set_retired", id=pest_id, seen=pest, is_retired=is_retired)
                pest["is_retired"] = is_retired


def set_limits(turn):
    for pest_id, pest in enumerate(pests):
        was = {"name": pest["name"], "ratio": pest["ratio"]}
        pest["ratio"] = LIMITS[(turn + pest_id) % len(LIMITS)][0]
        now = was | {"ratio": pest["ratio"]}
        grower.call("insects/change_pest", id=pest_id, change={"was": was, "now": now})
    for predator_id, predator in enumerate(predators):
        was = dict(predator)
        predator["waiting_days"] = LIMITS[(turn + predator_id) % len(LIMITS)][1]
        grower.call("insects/change_predator", id=predator_id, change={"was": was, "now": predator})

    settings.update(min_leaves=LIMITS[turn][2], zone=ZONE)
    was = grower.call("greenhouse/settings")
    grower.call("greenhouse/change_settings", change={"was": was, "now": settings})


# ## What the server should say, worked out from NOTES.md


def monday_of(day):
    return str(date.fromisocalendar(*date.fromisoformat(day).isocalendar()[:2], 1))


THIS_WEEK_AND_LAST = [monday_of(str(TODAY - timedelta(weeks=ago))) for ago in (0, 1)]


# A bay's reports, or just those that have one pest, in a list for each counted week, oldest first.
def weeks_of(bay_id, pest_id=None):
    weeks = {}
    for _, report in counts.values():
        if report["bay_id"] == bay_id and (pest_id is None or report["pests"][pest_id] is not None):
            weeks.setdefault(monday_of(report["day"]), []).append(report)
    return [weeks[monday] for monday in sorted(weeks)]


def is_in_crop(bay_id, day):
    return bay_id not in crops or day >= crops[bay_id]


# A pest's weeks from before the current crop, and those in it.
def weeks_by_crop(bay_id, pest_id):
    weeks = weeks_of(bay_id, pest_id)
    current = [week for week in weeks if all(is_in_crop(bay_id, it["day"]) for it in week)]
    return [week for week in weeks if week not in current], current


def pooled(reports, pest_id):
    return {
        "monday": monday_of(reports[0]["day"]),
        "leaves": sum(report["leaves"] for report in reports),
        "pests": sum(report["pests"][pest_id] for report in reports),
        "predators": sum(report["predators"][pests[pest_id]["predator_id"]] for report in reports),
    }


def is_full(week):
    return week["leaves"] >= settings["min_leaves"]


def exceeds(week, pest):
    found, eating, ratio = week["pests"], week["predators"], Fraction(str(pest["ratio"]))
    seen["at the ratio"] += eating > 0 and Fraction(found, eating) == ratio
    return found > 0 and (eating == 0 or Fraction(found, eating) > ratio)


def advice_for(bay, pest, weeks, release_days):
    full, trend = [week for week in weeks if is_full(week)], "unknown"
    if len(full) >= 2:
        then, now = (Fraction(week["pests"], week["leaves"]) for week in full[-2:])
        trend = "rising" if now > then else "falling" if now < then else "level"
        seen["advised from before the chart"] += full[-2] not in weeks[-6:]
    is_over = bool(full) and exceeds(full[-1], pest)

    period = timedelta(predators[pest["predator_id"]]["waiting_days"])
    ends = [date.fromisoformat(day) + period for day in release_days]
    wait = (max([TODAY, *ends]) - TODAY).days
    if bay["is_retired"] or pest["is_retired"]:
        status = "retired"
    elif not weeks:
        status = "uncounted"
    elif trend == "rising" and is_over:
        status = "waiting" if wait else "needs_release"
    elif trend == "rising" or is_over:
        status = "watch"
    elif not is_full(weeks[-1]) and exceeds(weeks[-1], pest):
        status = "watch"
        seen["warned by a thin week"] += 1
    elif not any(week["monday"] in THIS_WEEK_AND_LAST for week in full):
        status = "needs_count"
    else:
        status = "turning" if trend == "falling" else "under_control"

    if wait and not any(is_in_crop(bay["id"], day) for day in release_days):
        seen["held back by an earlier crop's release"] += status == "waiting"
        seen["calm in an earlier crop's wait"] += not (trend == "rising" and is_over)

    seen.update([status, trend])
    return {"status": status, "trend": trend, "exceeds_ratio": is_over, "days_to_wait": wait}


def expect(what, shown, expected):
    assert shown == expected, f"{what}: the server has {shown}, and the model has {expected}"


def check_pest(shown, bay, max_weeks):
    pest_id, pest = shown["id"], pests[shown["id"]]
    predator, reports = PREDATORS[pest["predator_id"]], weeks_by_crop(bay["id"], pest_id)[1]
    weeks = [pooled(week, pest_id) for week in reports]
    own = [day for at, day, name in releases.values() if (at, name) == (bay["id"], predator)]
    days = [it["day"] for week in reports if is_full(pooled(week, pest_id)) for it in week]
    expected = {
        "name": pest["name"],
        "predator": predator,
        "crop_began": crops.get(bay["id"]),
        "weeks": weeks[-max_weeks:],
        "full_weeks": [week for week in weeks if is_full(week)][-2:],
        "last_counted": max(report["day"] for report in reports[-1]) if reports else None,
        "last_fully_counted": max(days, default=None),
        "release_days": sorted(own),
        "advice": advice_for(bay, pest, weeks, own),
    }
    fields = shown | shown["trail"]
    for field, value in expected.items():
        expect(f"{pest['name']}'s {field} in {bay['name']}", fields.get(field), value)


STATUSES = "needs_release waiting watch needs_count turning under_control uncounted retired".split()


def check_progress(shown, bay, pest_ids, max_weeks):
    expect("The bay's name", shown["name"], bay["name"])
    expect(f"{bay['name']}'s pests", [pest["id"] for pest in shown["pests"]], pest_ids)
    for pest in shown["pests"]:
        check_pest(pest, bay, max_weeks)

    statuses = {pest["id"]: pest["advice"]["status"] for pest in shown["pests"]}
    weighed = {at: statuses[at].replace("uncounted", "needs_count") for at in pests_in_use()}
    urgent = min(weighed, key=lambda at: STATUSES.index(weighed[at]))
    is_uncounted = all(statuses[at] == "uncounted" for at in weighed)
    status = "uncounted" if is_uncounted else weighed[urgent]
    expect(f"{bay['name']}'s status", shown["status"], status)
    if not bay["is_retired"]:
        expect(f"{bay['name']}'s most urgent pest", pest_ids[shown["most_urgent"]], urgent)

    needed = [pests[at]["predator_id"] for at in weighed if weighed[at] == "needs_release"]
    expect(f"{bay['name']}'s predators", sorted(shown["recommended"]), sorted(set(needed)))
    seen.update([f"{shown['status']} as a whole"])
    seen["in need of two predators"] += len(set(needed)) > 1
    seen["in need of one predator for two pests"] += len(needed) > len(set(needed))


def check_history(reader, bay, span):
    history = reader.call("progress/history", id=bay["id"], span=span)
    check_progress(history["bay"], bay, list(range(len(pests))), SPANS[span])
    listed = [(count["report"], count["author"]) for count in history["counts"]]
    days = [report["day"] for report, _ in listed]
    expect("The order of the counts", days, sorted(days, reverse=True))
    expect(f"{bay['name']}'s crop", history.get("crop_began"), crops.get(bay["id"]))
    charted = []
    for pest_id in range(len(pests)):
        earlier, current = weeks_by_crop(bay["id"], pest_id)
        shown = earlier if span == "everything" else []
        expected = {"is_counted": bool(earlier), "weeks": [pooled(week, pest_id) for week in shown]}
        expect(f"{bay['name']}'s earlier weeks", history["earlier"][pest_id], expected)
        charted.append(shown + current[-SPANS[span] :])
        seen["uncounted in a new crop"] += bool(earlier) and not current
    mondays = {monday_of(week[0]["day"]) for weeks in charted for week in weeks}
    reports = [it for week in weeks_of(bay["id"]) for it in week if monday_of(it["day"]) in mondays]
    expected = [(report, counts[report["note"]][0].name) for report in reports]
    by_note = lambda rows: sorted(rows, key=lambda row: row[0]["note"])
    expect(f"{bay['name']}'s counts", by_note(listed), by_note(expected))


def check_round(reader):
    stops = reader.call("counts/round")["stops"]
    expect("The round's bays", [stop["bay_id"] for stop in stops], in_use())
    for stop in stops:
        expect("The round's pests", [pest["id"] for pest in stop["pests"]], pests_in_use())
        for pest in stop["pests"]:
            latest = [it for week in weeks_of(stop["bay_id"], pest["id"])[-1:] for it in week]
            reports = [it for it in latest if monday_of(it["day"]) == monday_of(str(TODAY))]
            expect("This week", pest.get("week"), pooled(reports, pest["id"]) if reports else None)
            names = {counts[report["note"]][0].name for report in reports}
            expect("This week's counters", pest["counters"], sorted(names))


def check(reader):
    overview, lists = reader.call("progress/overview"), {"pests": pests, "predators": predators}
    expect("Today and the lists", (overview["today"], overview["lists"]), (str(TODAY), lists))
    expect("The overview's bays", [shown["id"] for shown in overview["bays"]], in_use())
    for shown in overview["bays"]:
        check_progress(shown, bays[shown["id"]], pests_in_use(), max_weeks=6)
    for bay in bays.values():
        for span in SPANS:
            check_history(reader, bay, span)
    check_round(reader)
    rows = reader.call("releases/list")
    listed = {row["note"]: (row["bay_id"], row["day"], row["predator"]) for row in rows}
    expect("The releases", listed, releases)


server = start()
try:
    sign_everyone_in()
    list_pests()
    set_limits(0)
    for _ in range(BAYS):
        add_bay([rng.randrange(WEEKS) for _ in range(WEEKS * COUNTS_PER_WEEK)])
    for size in [0, 0, 1, 1, 2, 2, 3, 4, 6, 8]:  # These have few counts, with gaps between them.
        add_bay([rng.randrange(10) for _ in range(size)])
    # Chance seldom leaves a bay clean, or has all its pests fall.
    add_bay([0], lambda _: {"pests": [0, 0, 0, 0], "predators": [0, 0, 0]})
    add_bay([1, 0], lambda ago: {"pests": [ago] * 4, "predators": [9, 9, 9]})
    check(grower)

    for i, pest_ids in enumerate(IN_USE):
        keep_in_use(pest_ids)
        set_limits(i)
        change_counts()
        change_releases()
        change_crops()
        retire_or_bring_back()
        if i % 2 == 1:
            stop_server(server)
            server = start()
        check(people[i % len(people)])

    # Nor does it often have a new crop's pest rise during the wait after the old crop's release.
    tuta = {"leaves": 50, "predators": [0]}
    replanted = add_bay([1, 0], lambda ago: tuta | {"pests": [None, None, 20 - ago, None]})
    release(replanted, day_in(2), predator_id=0)
    begin_crop(replanted, day_in(1))
    check(grower)
except Refused:
    print("\n".join(LOG.read_text().splitlines()[-15:]))
    raise
finally:
    stop_server(server)

# The comparison would say little if the greenhouse never got into these states.
CORNERS = ["at the ratio", "warned by a thin week", "advised from before the chart"]
CORNERS += ["in need of two predators", "in need of one predator for two pests"]
CORNERS += ["held back by an earlier crop's release", "calm in an earlier crop's wait"]
CORNERS += ["uncounted in a new crop"]
CORNERS += [f"{status} as a whole" for status in STATUSES]
for case in [*STATUSES, "unknown", "rising", "level", "falling", *CORNERS]:
    assert seen[case] > 0, f"No bay was ever {case}."
