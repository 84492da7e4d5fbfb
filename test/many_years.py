"""Loads a city of several years by SQL, and times the pages of their changes."""
import time

from server import ADMIN, call, sql

SITES = 40


def add_schools():
    """Postgres is also kept from refreshing its statistics of the filings by itself."""
    sql(f"""
        insert into site (name) select 'School ' || n from generate_series(1, {SITES}) n;
        insert into class (site_id, name) select id, 'Evening' from site order by id;
        alter table filed_share set (autovacuum_enabled = false);
        alter table filed_enrollment set (autovacuum_enabled = false)
        """)


def add_learners(year, ids, classes=4):
    """Each id in the range is a learner and their enrollment, with daily classes from September."""
    series = f"generate_series({ids.start}, {ids.stop - 1}, {ids.step}) id"
    sql(f"""
        insert into learner select id, now() from {series};
        insert into enrollment (id, site_id, learner_id, name, name_key, born_on)
        select id, 1 + id % {SITES}, id, id, id, '1990-05-17' from {series};
        alter table attendance disable trigger user;
        insert into attendance
        select 1 + id % {SITES}, date '{year}-09-01' + n, id, 120
        from generate_series(1, {classes}) n, {series};
        alter table attendance enable trigger user
        """)
    sql("vacuum analyze learner, enrollment, attendance")


def add_late_class(id):
    """It's on the day after that learner's last."""
    sql(f"""
        insert into attendance
        select class_id, max(day) + 1, {id}, 120 from attendance where enrollment_id = {id} group by 1
        """)


def analyze():
    sql("set client_min_messages = error; analyze")


def file(year, reason=None):
    call(ADMIN, "POST", f"/reports/{year}/filings", {"reason": reason})


def timed(path):
    began = time.monotonic()
    return call(ADMIN, "GET", path), time.monotonic() - began


def expect_changes(year, ids):
    """A page may take three times as long as the year's draft, plus two seconds."""
    page, took = timed(f"/reports/{year}/changes")
    _, draft_took = timed(f"/reports/{year}/draft")
    print(f"{year}: changes {took:.2f} s, draft {draft_took:.2f} s", flush=True)
    assert [it["learner_id"] for it in page["items"]] == ids and not page.get("next"), (page, ids)
    assert took <= 3 * draft_took + 2, (year, took, draft_took)
