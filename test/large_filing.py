#!/usr/bin/env python3
"""Files and amends a year for 60,000 learners through two copies of the built program, while
teachers save registers. Each learner has 4 classes, or as many as the argument says."""
import os
import sys
import threading
import time
from collections import Counter
from concurrent.futures import ThreadPoolExecutor
from datetime import date, timedelta

from helpers.large_city import add_learners, add_schools, move_last_classes
from helpers.server import ADMIN, add_account, call, running, send, sql
from helpers.timing import timed

LEARNERS = 60_000
CLASSES = int(sys.argv[1]) if sys.argv[1:] else 4


def add_city():
    """Every fourth learner has a second school for their last class."""
    add_schools()
    add_learners(2024, range(1, LEARNERS + 1), CLASSES, days_apart=3)
    move_last_classes(range(4, LEARNERS + 1, 4))


def teach(site, stop):
    """Saves registers that leave 2024's shares alone until it's stopped, and returns the longest wait."""
    ids = [it["id"] for it in call(ADMIN, "GET", f"/enrollments?site_id={site}&limit=25")["items"]]
    register, waits = {"present": [{"enrollment_id": id, "minutes": 60} for id in ids]}, []
    while not stop.wait(0.02):
        day, began = date(2025, 9, 1) + timedelta(len(waits) % 100), time.monotonic()
        call(ADMIN, "PUT", f"/classes/{site}/registers/{day}", register)
        waits.append(time.monotonic() - began)
    return max(waits)


def read_pages(path):
    items, after = [], ""
    while after is not None:
        page = call(ADMIN, "GET", f"{path}?after={after}")
        items += page["items"]
        after = page.get("next")
    return items


def added_up(shares):
    """Returns each figure's total by (site id, name). The city's site id is None."""
    totals = Counter()
    for share in filter(None, shares):
        for part in [share["city"], *share["sites"]]:
            site = part["site"]["id"] if "site" in part else part.get("site_id")
            for name in part.keys() - {"site", "site_id", "hours"}:
                totals[site, name] += part[name]
    return totals


def file_as(name, body, port):
    """Files as a new coordinator. Returns the status, the reply and who sent it."""
    id, token = add_account(name, "coordinator")
    return *send(token, "POST", "/reports/2024/filings", body, port), {"account_id": id, "name": name}


def file_at_once(other_port, body, refusal):
    """Has a different coordinator send a filing to each copy, and returns the one that's made."""
    with ThreadPoolExecutor(2) as pool:
        sent = pool.map(file_as, ["Rosa Diaz", "Omar Haddad"], [body, body], [None, other_port])
        made, refused = sorted(sent, key=lambda reply: reply[0])
    assert (made[0], refused[0], refused[1].get("code")) == (201, 409, refusal), (made[0], refused)
    assert made[1]["filed_by"] == made[2], (made[1]["filed_by"], made[2])
    return made[1]


def check_filings(other_port):
    report, _ = timed("report", lambda: call(ADMIN, "GET", "/reports/2024"))
    filed, _ = timed("filing", lambda: file_at_once(other_port, {}, "already_filed"))
    assert filed["city"] == report["city"] and filed["city"]["hours"] == 2 * CLASSES * LEARNERS, filed
    changes, _ = timed("no changes", lambda: read_pages("/reports/2024/changes"))
    assert changes == []

    sql("update attendance set minutes = 90 where day = '2024-09-04' and enrollment_id % 3 > 0")
    learners, _ = timed("learners", lambda: read_pages("/reports/2024/filings/1/learners"))
    assert [it["learner_id"] for it in learners] == list(range(1, LEARNERS + 1))
    assert added_up(it["share"] for it in learners) == added_up([filed])

    changes, _ = timed("changes", lambda: read_pages("/reports/2024/changes"))
    assert [it["learner_id"] for it in changes] == [n for n in range(1, LEARNERS + 1) if n % 3 > 0]
    draft = call(ADMIN, "GET", "/reports/2024/draft")
    assert (added_up([filed]) + added_up(it["now"] for it in changes)
            == added_up([draft]) + added_up(it["filed"] for it in changes))

    reason = {"reason": "correction"}
    amended, _ = timed("amendment", lambda: file_at_once(other_port, reason, "nothing_changed"))
    assert amended["city"] == draft["city"], amended
    assert read_pages("/reports/2024/filings") == [filed, amended]


second = int(os.environ["PORT"]) + 1
with running(), running(second), ThreadPoolExecutor(4) as teachers:
    add_city()
    done = threading.Event()
    longest_waits = [teachers.submit(teach, site, done) for site in range(1, 5)]
    try:
        check_filings(second)
    finally:
        done.set()
    print(f"a teacher's longest wait: {max(wait.result() for wait in longest_waits):.2f} s")
