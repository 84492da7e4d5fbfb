#!/usr/bin/env python3
"""Times the built program's pages of changes just after filings, in a city of six years. Each has
15,000 new learners, or as many as the argument says."""
import sys

from helpers.large_city import (
    add_late_class, add_learners, add_schools, analyze, freeze_filing_statistics)
from helpers.server import file, running
from helpers.timing import expect_changes

LEARNERS = int(sys.argv[1]) if sys.argv[1:] else 15_000
IDS = {2020 + n: range(1 + n * LEARNERS, 1 + (n + 1) * LEARNERS) for n in range(6)}

with running():
    add_schools()
    freeze_filing_statistics()
    for year, ids in IDS.items():
        add_learners(year, ids)

    file(2020)
    expect_changes(2020, [])

    for year in range(2021, 2025):
        file(year)
    for year in [*range(2020, 2025), 2024]:
        add_late_class(IDS[year][0])
        file(year, "late_records")

    analyze()
    file(2025)
    add_late_class(IDS[2025][-1])
    expect_changes(2025, [IDS[2025][-1]])
    expect_changes(2020, [])
