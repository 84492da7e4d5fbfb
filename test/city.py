#!/usr/bin/env python3
"""Has four schools enter three years of random records at once, through the built program. Then
compares its reports with what a walk through each learner's calendar finds."""
import json
import random
from collections import Counter, defaultdict
from concurrent.futures import ThreadPoolExecutor
from datetime import date, timedelta

from helpers.server import ADMIN, add_account, call, running

SCHOOLS, LEARNERS, LIMIT, WARNING = 4, 500, 45, 20
START = date.today() - timedelta(1100)


def invent_learner(rng):
    """Returns classes {day: school}, tests {day: (school, level)} and absences."""
    classes, tests, absences = {}, {}, []
    week, school = rng.randrange(150), rng.randrange(SCHOOLS)
    while week < 156 and rng.random() > 0.03:
        day = START + timedelta(weeks=week)
        classes[day] = school
        if rng.random() < 0.15:
            tests[day + timedelta(rng.choice([0, 0, 0, -1, 1]))] = (school, rng.randint(1, 6))
        if rng.random() < 0.05:
            first = day + timedelta(rng.randrange(50))
            absences.append((school, first, first + timedelta(rng.randrange(60)), rng.random() < 0.7))
        if rng.random() < 0.1:
            school = rng.randrange(SCHOOLS)
        week += rng.choice([1] * 12 + [6, 7, 8, 20])
    return classes, tests, absences


def enter_school(school, learners):
    site = call(ADMIN, "POST", "/sites", {"name": f"School {school}"})["id"]
    account, teacher = add_account("Tess", "teacher")
    call(ADMIN, "PUT", f"/sites/{site}/teachers/{account}")
    course = call(teacher, "POST", f"/sites/{site}/classes", {"name": "Evening"})["id"]

    registers = defaultdict(list)
    for number, (classes, tests, absences) in enumerate(learners):
        if school not in classes.values():
            continue
        born_on = str(date(1980, 1, 1) + timedelta(number))
        person = {"name": f"Learner {number}", "born_on": born_on}
        enrollment = call(teacher, "POST", f"/sites/{site}/enrollments", person)["id"]
        for day, at in classes.items():
            if at == school:
                registers[day].append({"enrollment_id": enrollment, "minutes": 90})
        for day, (at, level) in tests.items():
            if at == school:
                call(teacher, "PUT", f"/enrollments/{enrollment}/tests/{day}", {"level": level})
        for at, first, last, is_approved in absences:
            if at == school:
                plan = {"first_day": str(first), "last_day": str(last), "reason": "work"}
                absence = call(teacher, "POST", f"/enrollments/{enrollment}/absences", plan)["id"]
                if is_approved:
                    call(ADMIN, "PUT", f"/absences/{absence}/status", {"status": "approved"})

    for day, present in registers.items():
        call(teacher, "PUT", f"/classes/{course}/registers/{day}", {"present": present})


def walk(learner, today):
    """Returns the learner's figures by (year, name), and their silent days if they haven't left."""
    classes, tests, absences = learner
    periods, silent = [], None
    for day in (START + timedelta(n) for n in range((today - START).days)):
        if day in classes:
            if silent is None:
                periods.append([])
            periods[-1].append(day)
            silent = 0
        elif silent is not None and not any(ok and a <= day <= b for _, a, b, ok in absences):
            silent = silent + 1 if silent + 1 < LIMIT else None

    figures = Counter()

    def count(day, name, amount=1):
        figures[day.year - (day.month < 7), name] += amount

    for number, days in enumerate(periods):
        count(days[0], "returns", number > 0)
        count(days[-1], "exits", number < len(periods) - 1 or silent is None)
        for at, day in enumerate(days):
            count(day, "minutes", 90)
            count(day, "transfers", at > 0 and all(classes[d] != classes[day] for d in days[:at]))
        for day, (_, level) in tests.items():
            earlier = [before for d, (_, before) in tests.items() if days[0] <= d < day <= days[-1]]
            if earlier:
                count(day, "levels_gained", max(level - max(earlier), 0))

    for year in {year for year, _ in figures}:
        figures[year, "learners"] = int(figures[year, "minutes"] > 0)
        figures[year, "learners_with_gain"] = int(figures[year, "levels_gained"] > 0)
        figures[year, "learners_who_returned"] = int(figures[year, "returns"] > 0)
    return figures, silent


def check_reports(learners):
    _, funder = add_account("Fund", "funder")
    for year in range(START.year - 1, date.today().year + 1):
        report = call(funder, "GET", f"/reports/{year}")
        today = date.fromisoformat(report["as_of"])
        expected = sum((walk(learner, today)[0] for learner in learners), Counter())
        expected[year, "hours"] = expected[year, "minutes"] / 60
        assert report["city"] == {name: expected[year, name] for name in report["city"]}, report
        for name in ["minutes", "levels_gained", "transfers", "exits", "returns"]:
            assert sum(site[name] for site in report["sites"]) == report["city"][name], name
        assert "Learner" not in json.dumps(report)


def check_warnings(learners):
    listed = call(ADMIN, "GET", "/at-risk")
    today = date.fromisoformat(listed["as_of"])
    silences = {f"Learner {n}": walk(learner, today)[1] for n, learner in enumerate(learners)}
    expected = sorted((name, n) for name, n in silences.items() if n is not None and n >= WARNING)
    found = sorted((item["enrollment"]["name"], item["silent_days"]) for item in listed["items"])
    assert expected and found == expected, (found, expected)


def check_largest_register():
    """1,700 entries all but fill a request's 64 KiB."""
    site = call(ADMIN, "POST", "/sites", {"name": "Hall"})["id"]
    course = call(ADMIN, "POST", f"/sites/{site}/classes", {"name": "Lecture"})["id"]
    people = [{"name": f"Listener {n}", "born_on": "1970-01-01"} for n in range(1700)]
    ids = [call(ADMIN, "POST", f"/sites/{site}/enrollments", person)["id"] for person in people]
    register = {"present": [{"enrollment_id": id, "minutes": 1440} for id in ids]}
    call(ADMIN, "PUT", f"/classes/{course}/registers/2000-09-01", register)
    assert call(ADMIN, "GET", f"/classes/{course}/registers/2000-09-01") == register
    assert call(ADMIN, "GET", "/reports/2000")["city"]["hours"] == 1700 * 24


with running():
    policy = {"exit_after_days": LIMIT, "warn_after_days": WARNING, "year_starts_in_month": 7}
    call(ADMIN, "PUT", "/policy", policy)
    rng = random.Random(1)
    city = [invent_learner(rng) for _ in range(LEARNERS)]
    with ThreadPoolExecutor(SCHOOLS) as pool:
        list(pool.map(lambda school: enter_school(school, city), range(SCHOOLS)))
    check_reports(city)
    check_warnings(city)
    check_largest_register()
