"""Loads a large city by SQL, since sending it through the program would take minutes."""
from .server import sql

SITES = 40


def add_schools():
    """Each has one class, whose id is the site's."""
    sql(f"""
        insert into site (name) select 'School ' || n from generate_series(1, {SITES}) n;
        insert into class (site_id, name) select id, 'Evening' from site order by id
        """)


def add_learners(year, ids, classes=4, days_apart=1):
    """Each id in the range is a learner and their enrollment, with classes from September."""
    series = f"generate_series({ids.start}, {ids.stop - 1}, {ids.step}) id"
    sql(f"""
        insert into learner select id, now() from {series};
        insert into enrollment (id, site_id, learner_id, name, name_key, born_on)
        select id, 1 + id % {SITES}, id, id, id, '1990-05-17' from {series};
        alter table attendance disable trigger user;
        insert into attendance
        select 1 + id % {SITES}, date '{year}-09-01' + {days_apart} * n, id, 120
        from generate_series(1, {classes}) n, {series};
        alter table attendance enable trigger user
        """)
    vacuum()


def move_last_classes(ids):
    """Each learner in the range enrolls at the next school too, and has their last class there."""
    sql(f"""
        with added as (
          insert into enrollment (id, site_id, learner_id, name, name_key, born_on)
          select (select max(id) from enrollment) + row_number() over (order by id),
            1 + (id + 1) % {SITES}, id, id, id, '1990-05-17'
          from generate_series({ids.start}, {ids.stop - 1}, {ids.step}) id
          returning *)
        update attendance set class_id = added.site_id, enrollment_id = added.id from added
        where enrollment_id = added.learner_id
          and day = (select max(day) from attendance own where own.enrollment_id = added.learner_id)
        """)
    vacuum()


def add_late_class(id):
    """It's on the day after that learner's last."""
    sql(f"""
        insert into attendance
        select class_id, max(day) + 1, {id}, 120 from attendance where enrollment_id = {id} group by 1
        """)


def vacuum():
    sql("vacuum analyze learner, enrollment, attendance")


def freeze_filing_statistics():
    """Postgres then only refreshes its statistics of the filings' rows at `analyze`."""
    sql("""
        alter table filed_share set (autovacuum_enabled = false);
        alter table filed_enrollment set (autovacuum_enabled = false)
        """)


def analyze():
    sql("set client_min_messages = error; analyze")
