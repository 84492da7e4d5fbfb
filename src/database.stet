// The tables. They hold only what people record, and nothing that's derived from it.
import server/db
import server/idempotency_sql

pub type Migrations {}

// At startup the server runs any of these that it hasn't run before. To change a table, add a step
// at the end, and never edit one that has run.
pub Migrations is db.Schema {
  steps = [
    db.app_id("84a54a5011cbd921"),
    idempotency_sql.create_table,
    db.step(
      "create_site",
      "create table site (id bigserial primary key, name text not null unique)",
    ),
    db.step(
      "create_account",
      """
        create table account (
          id bigserial primary key,
          name text not null,
          role text not null check (role in ('funder', 'teacher', 'coordinator')),
          token_hash bytea unique)
        """,
    ),
    db.step(
      "create_teaching_and_class",
      """
        create table teaching (
          account_id bigint not null references account,
          site_id bigint not null references site,
          primary key (account_id, site_id));
        create table class (
          id bigserial primary key,
          site_id bigint not null references site,
          name text not null,
          unique (site_id, name))
        """,
    ),
    db.step(
      "create_learner_and_enrollment",
      """
        create table learner (id bigserial primary key, created_at timestamptz not null);
        create table enrollment (
          id bigserial primary key,
          site_id bigint not null references site,
          learner_id bigint not null references learner,
          name text not null,
          name_key text not null,
          born_on date not null);
        create index enrollment_by_site on enrollment (site_id, id);
        create index enrollment_by_learner on enrollment (learner_id);
        create index enrollment_by_birth on enrollment (born_on)
        """,
    ),
    db.step(
      "create_attendance",
      """
        create table attendance (
          class_id bigint not null references class,
          day date not null,
          enrollment_id bigint not null references enrollment,
          minutes integer not null check (minutes between 1 and 1440),
          primary key (class_id, day, enrollment_id));
        create index attendance_by_enrollment on attendance (enrollment_id, day)
        """,
    ),
    db.step(
      "create_level_test",
      """
        create table level_test (
          enrollment_id bigint not null references enrollment,
          day date not null,
          level integer not null check (level between 0 and 1000),
          primary key (enrollment_id, day))
        """,
    ),
    db.step(
      "create_absence",
      """
        create table absence (
          id bigserial primary key,
          enrollment_id bigint not null references enrollment,
          first_day date not null,
          last_day date not null check (last_day >= first_day),
          reason text not null,
          status text not null check (status in ('pending', 'approved', 'declined')));
        create index absence_by_enrollment on absence (enrollment_id)
        """,
    ),
    db.step(
      "create_policy",
      """
        create table policy (
          is_only_row boolean primary key default true check (is_only_row),
          exit_after_days bigint not null,
          warn_after_days bigint not null check (warn_after_days between 0 and exit_after_days - 1),
          year_starts_in_month integer not null check (year_starts_in_month between 1 and 12));
        insert into policy (exit_after_days, warn_after_days, year_starts_in_month) values (90, 60, 7)
        """,
    ),
    // A learner's rows are scattered over the table, so a report reads them from the index alone.
    db.step(
      "cover_attendance_by_enrollment",
      """
        drop index attendance_by_enrollment;
        create index attendance_by_enrollment on attendance (enrollment_id, day) include (class_id, minutes)
        """,
    ),
  ]
}
