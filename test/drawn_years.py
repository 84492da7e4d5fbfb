#!/usr/bin/env python3
"""Files and amends years of very different shapes in a drawn order, and holds each page of changes to
its time, whatever Postgres last learned of the tables. The argument is a seed."""
import random
import sys

from helpers.large_city import (
    add_late_class, add_learners, add_schools, analyze, freeze_filing_statistics)
from helpers.server import ADMIN, call, file, running, sql
from helpers.timing import expect_changes

# Each year's learners, and how many classes they have. The ids of most are mixed together.
PILOT = 2018
YEARS = {
    PILOT: (range(1, 41), 4),
    2019: (range(100, 300_000, 10), 2),
    2020: (range(101, 300_000, 1_000), 1),
    2021: (range(102, 10_100, 10), 200),
    2022: (range(300_000, 310_000), 1),
}

rng = random.Random(int(sys.argv[1]) if sys.argv[1:] else 1)
changed = {}  # The ids of the learners who've changed, for each filed year.


def change_some(year):
    ids = YEARS[year][0]
    changed[year] = sorted(rng.sample(ids, rng.randint(20, 40)))
    for id in changed[year]:
        add_late_class(id)


with running():
    add_schools()
    freeze_filing_statistics()
    add_learners(PILOT, *YEARS[PILOT])
    file(PILOT)
    change_some(PILOT)
    for year in sorted(YEARS.keys() - {PILOT}):
        add_learners(year, *YEARS[year])

    # A learner's row stays after a join. These belong to no year, and don't make filing slow.
    sql("insert into learner select id, now() from generate_series(1000001, 2000000) id")

    # Postgres saves the plan of a statement that it has often run, and these suit tiny filings.
    analyze()
    for _ in range(100):
        call(ADMIN, "GET", f"/reports/{PILOT}/changes")

    for year in [2019, *rng.sample([PILOT, 2019, 2020, 2021], 4)]:
        file(year, "late_records" if year in changed else None)
        expect_changes(year, [])
        change_some(year)
        for filed, ids in changed.items():
            expect_changes(filed, ids)
        if rng.random() < 0.5:
            analyze()
