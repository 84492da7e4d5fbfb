#!/usr/bin/env python3
"""Asks the built program for a report and an at-risk list when learners have more records than one
request's memory could hold. Sending that many would take minutes, so psql adds them."""
import sys
from datetime import date, datetime, timezone

from helpers.server import ADMIN, call, running, sql

TODAY = datetime.now(timezone.utc).date()


def add_learners():
    # Checking each row would take most of this script's time.
    sql("""
        alter table attendance disable trigger user,
          drop constraint attendance_class_id_fkey, drop constraint attendance_enrollment_id_fkey;
        alter table level_test disable trigger user, drop constraint level_test_enrollment_id_fkey;
        alter table absence drop constraint absence_enrollment_id_fkey
        """)
    call(ADMIN, "POST", "/sites", {"name": "North"})
    call(ADMIN, "POST", "/sites/1/classes", {"name": "Evening"})
    for number in range(180):
        person = {"name": f"Learner {number}", "born_on": "1960-01-01"}
        call(ADMIN, "POST", "/sites/1/enrollments", person)


def check(**figures):
    # Postgres would do this by itself, long before teachers had entered so much.
    sql("vacuum analyze enrollment, attendance, level_test, absence")

    city = call(ADMIN, "GET", "/reports/2025")["city"]
    assert {name: city[name] for name in figures} == figures, city

    # That's 69 silent days and 21 left, unless midnight has passed since the script began.
    listed = call(ADMIN, "GET", "/at-risk")
    late = (date.fromisoformat(listed["as_of"]) - TODAY).days
    found = [(it["enrollment"]["id"], it["silent_days"], it["days_left"]) for it in listed["items"]]
    assert sorted(found) == [(id, 69 + late, 21 - late) for id in range(1, 181)], found


with running():
    add_learners()
    sql(f"""
        insert into attendance
        select 1, date '2026-06-30' - n, id, 60 from generate_series(0, 9998) n, enrollment;
        insert into attendance select 1, date '{TODAY}' - 70, id, 60 from enrollment
        """)
    check(learners=180, hours=65_700, exits=180)

    # Eight get as many tests, with a gain on the year's last day, and as many approved absences.
    # With --everyone the rest do too, though their absences are pending.
    count = 180 if "--everyone" in sys.argv else 8
    sql(f"""
        insert into level_test
        select enrollment_id, day, 1 + (day = '2026-06-30')::int
        from attendance where enrollment_id <= {count};
        insert into absence (enrollment_id, first_day, last_day, reason, status)
        select enrollment_id, day, day, 'work',
          case when enrollment_id <= 8 then 'approved' else 'pending' end
        from attendance where enrollment_id <= {count}
        """)
    check(learners=180, hours=65_700, exits=180, levels_gained=count)

    # This would take the gate's run past a minute.
    if "--everyone" in sys.argv:
        filed = call(ADMIN, "POST", "/reports/2025/filings", {})
        assert filed["city"]["hours"] == 65_700, filed
        assert call(ADMIN, "GET", "/reports/2025/changes")["items"] == []
