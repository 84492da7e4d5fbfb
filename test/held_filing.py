#!/usr/bin/env python3
"""Holds a filing partway through its save, as a large city or a slow disk would, and sends other
requests to two copies of the built program meanwhile."""
import contextlib
import os
import subprocess
import time
from concurrent.futures import ThreadPoolExecutor
from datetime import date, timedelta

from helpers.large_city import add_learners, add_schools
from helpers.server import ADMIN, add_account, call, running, send

PSQL = ["psql", "-qXAt", os.environ["DATABASE_URL"]]
OTHER_PORT = int(os.environ["PORT"]) + 1


def wait_for_blocked(count):
    """Returns once this many of the program's statements are waiting for a lock."""
    query = "select count(*) from pg_stat_activity where datname = current_database() and wait_event_type = 'Lock'"
    for _ in range(600):
        if int(subprocess.check_output([*PSQL, "-c", query])) >= count:
            return
        time.sleep(0.1)
    raise SystemExit(f"{count} statements weren't blocked")


@contextlib.contextmanager
def filings_held():
    """Locks the last table that a filing writes to. Yields a function that begins a filing, waits
    until it's blocked, and returns the future of its status and reply."""
    begun = []

    def begin_filing(year, port=None, token=ADMIN):
        begun.append(pool.submit(send, token, "POST", f"/reports/{year}/filings", {}, port))
        wait_for_blocked(len(begun))
        return begun[-1]

    with ThreadPoolExecutor(2) as pool:
        with subprocess.Popen(PSQL, stdin=subprocess.PIPE, stdout=subprocess.PIPE, text=True) as psql:
            print("begin; lock table filed_enrollment in share mode; select 'held';", file=psql.stdin, flush=True)
            assert psql.stdout.readline() == "held\n"
            yield begin_filing


def dates_of(filing):
    status, report = filing.result()
    assert status == 201, (status, report)
    return report["first_day"], report["last_day"]


def refusal_of(filing):
    status, reply = filing.result()
    return status, reply.get("code")


def check_that_registers_are_saved():
    """Postgres has no room to keep the predicate locks of this many until the filing commits."""
    ids = [it["id"] for it in call(ADMIN, "GET", "/enrollments?site_id=1&limit=25")["items"]]
    register = {"present": [{"enrollment_id": id, "minutes": 60} for id in ids]}
    with filings_held() as begin_filing:
        filing = begin_filing(2020)
        for n in range(800):
            call(ADMIN, "PUT", f"/classes/1/registers/{date(2025, 9, 1) + timedelta(n % 100)}", register)
    assert dates_of(filing) == ("2020-07-01", "2021-06-30")


def check_that_years_meet():
    """The second filing begins under the new month, before the first can be seen."""
    with filings_held() as begin_filing:
        first = begin_filing(2022)
        call(ADMIN, "PUT", "/policy", {"exit_after_days": 90, "warn_after_days": 60, "year_starts_in_month": 10})
        second = begin_filing(2023, OTHER_PORT)
    assert dates_of(first) == ("2022-07-01", "2023-06-30")
    assert dates_of(second) == ("2023-07-01", "2024-09-30")


def check_that_a_year_is_filed_once():
    with filings_held() as begin_filing:
        first, second = begin_filing(2018), begin_filing(2018, OTHER_PORT)
    assert dates_of(first) == ("2018-10-01", "2019-09-30")
    assert refusal_of(second) == (409, "already_filed"), second.result()


def check_that_a_waiting_filer_can_be_revoked():
    id, token = add_account("Rosa Diaz", "coordinator")
    with filings_held() as begin_filing:
        first, second = begin_filing(2015), begin_filing(2016, OTHER_PORT, token)
        call(ADMIN, "DELETE", f"/accounts/{id}/token")
    assert dates_of(first) == ("2015-10-01", "2016-09-30")
    assert refusal_of(second) == (401, "token_revoked"), second.result()


with running(), running(OTHER_PORT):
    add_schools()
    add_learners(2020, range(1, 10_001))
    check_that_registers_are_saved()
    check_that_years_meet()
    check_that_a_year_is_filed_once()
    check_that_a_waiting_filer_can_be_revoked()
