// The tables. They hold what people record, and nothing that's derived from it but filings.
import sql { Sql }
import server/db
import server/db_rules
import server/idempotency_sql

pub type Migrations {}

// The spaces, hyphens, apostrophes and full stops that the first release kept in a name's key. This
// is part of the steps that use it, so never edit it.
const name_marks: Sql = """
  U&' \\200b\\200c\\2060\\feff\\1361'
    || U&'-\\2015\\fe63\\30a0\\058a\\05be'
    || U&'\\0027\\0060\\00b4\\201b\\02b9\\02bd\\02be\\02bf\\a78b\\a78c\\055a\\05f3'
    || U&'.\\2024\\fe52\\3002\\ff61\\0589\\06d4\\0964\\1362'
  """

// This is part of its steps too.
const follows_birth: Literal =
  "new.day >= (select born_on from enrollment where id = new.enrollment_id)"

// At startup the server runs any of these that it hasn't run before. To change a table, add a step
// at the end, and never edit one that has run.
pub Migrations is db.Schema {
  steps = [
    db.app_id("84a54a5011cbd921"),
    idempotency_sql.create_table,
    db.step(
      "create_site",
      "create table site (id bigserial primary key, name text not null unique)",
    ),
    db.step(
      "create_account",
      """
        create table account (
          id bigserial primary key,
          name text not null,
          role text not null check (role in ('funder', 'teacher', 'coordinator')),
          token_hash bytea unique)
        """,
    ),
    db.step(
      "create_teaching_and_class",
      """
        create table teaching (
          account_id bigint not null references account,
          site_id bigint not null references site,
          primary key (account_id, site_id));
        create table class (
          id bigserial primary key,
          site_id bigint not null references site,
          name text not null,
          unique (site_id, name))
        """,
    ),
    db.step(
      "create_learner_and_enrollment",
      """
        create table learner (id bigserial primary key, created_at timestamptz not null);
        create table enrollment (
          id bigserial primary key,
          site_id bigint not null references site,
          learner_id bigint not null references learner,
          name text not null,
          name_key text not null,
          born_on date not null);
        create index enrollment_by_site on enrollment (site_id, id);
        create index enrollment_by_learner on enrollment (learner_id);
        create index enrollment_by_birth on enrollment (born_on)
        """,
    ),
    db.step(
      "create_attendance",
      """
        create table attendance (
          class_id bigint not null references class,
          day date not null,
          enrollment_id bigint not null references enrollment,
          minutes integer not null check (minutes between 1 and 1440),
          primary key (class_id, day, enrollment_id));
        create index attendance_by_enrollment on attendance (enrollment_id, day)
        """,
    ),
    db.step(
      "create_level_test",
      """
        create table level_test (
          enrollment_id bigint not null references enrollment,
          day date not null,
          level integer not null check (level between 0 and 1000),
          primary key (enrollment_id, day))
        """,
    ),
    db.step(
      "create_absence",
      """
        create table absence (
          id bigserial primary key,
          enrollment_id bigint not null references enrollment,
          first_day date not null,
          last_day date not null check (last_day >= first_day),
          reason text not null,
          status text not null check (status in ('pending', 'approved', 'declined')));
        create index absence_by_enrollment on absence (enrollment_id)
        """,
    ),
    db.step(
      "create_policy",
      """
        create table policy (
          is_only_row boolean primary key default true check (is_only_row),
          exit_after_days bigint not null,
          warn_after_days bigint not null check (warn_after_days between 0 and exit_after_days - 1),
          year_starts_in_month integer not null check (year_starts_in_month between 1 and 12));
        insert into policy (exit_after_days, warn_after_days, year_starts_in_month) values (90, 60, 7)
        """,
    ),
    // A learner's rows are scattered over the table, so a report reads them from the index alone.
    db.step(
      "cover_attendance_by_enrollment",
      """
        drop index attendance_by_enrollment;
        create index attendance_by_enrollment on attendance (enrollment_id, day) include (class_id, minutes)
        """,
    ),
    // An older build would miss the new keys, and make a second learner. So one can't start, and
    // one that's still serving can't save a key of the old kind.
    db.step(
      "refuse_marks_in_name_key",
      """
        alter table enrollment add constraint name_key_has_no_marks
        check (name_key = translate(name_key, {name_marks}, '')) not valid
        """,
    ).block_rollback(),
    db.step(
      "drop_marks_from_name_key",
      """
        update enrollment set name_key = translate(name_key, {name_marks}, '')
        where name_key <> translate(name_key, {name_marks}, '')
        """,
    ),
    // A statement has to say that it means to move an enrollment, so that none does by mistake.
    db.step(
      "count_enrollment_moves",
      "alter table enrollment add column times_moved bigint not null default 0",
    ),
    db_rules.on_update(
      "enrollment_keeps_its_learner",
      "enrollment",
      "new.learner_id = old.learner_id or new.times_moved = old.times_moved + 1",
    ),
    // From here on the server makes keys again as it starts. An older build doesn't, and would miss
    // those of a newer kind.
    db.step("remake_name_keys_at_startup", "select 1").block_rollback(),
    // These are about writes and not rows, since older builds saved records from before a birth.
    db_rules.on_insert("new_class_follows_birth", "attendance", follows_birth),
    db_rules.on_update("changed_class_follows_birth", "attendance", follows_birth),
    db_rules.on_insert("new_test_follows_birth", "level_test", follows_birth),
    db_rules.on_update("changed_test_follows_birth", "level_test", follows_birth),
    db_rules.on_update(
      "changed_birth_precedes_classes",
      "enrollment",
      """
        new.born_on = old.born_on
        or not exists (select 1 from attendance where enrollment_id = new.id and day < new.born_on)
        """,
    ),
    db_rules.on_update(
      "changed_birth_precedes_tests",
      "enrollment",
      """
        new.born_on = old.born_on
        or not exists (select 1 from level_test where enrollment_id = new.id and day < new.born_on)
        """,
    ),
    // An older build would work out a filed year's report afresh, and by the policy's dates.
    db.step(
      "create_filing",
      """
        create table filing (
          year bigint not null,
          number bigint not null check (number >= 1),
          first_day date not null check (extract(year from first_day) = year),
          last_day date not null check (extract(year from last_day + 1) = year + 1),
          as_of date not null check (as_of > last_day),
          exit_after_days bigint not null,
          open_periods bigint not null,
          city jsonb not null,
          sites jsonb not null,
          primary key (year, number))
        """,
    ).block_rollback(),
    db_rules.on_update("filing_is_never_changed", "filing", "false"),
    db_rules.on_delete("filing_is_never_deleted", "filing", "false"),
    db_rules.on_insert(
      "filed_years_fit_together",
      "filing",
      """
        not exists (
          select 1 from filing other
          where (other.year = new.year
              and (other.first_day <> new.first_day or other.last_day <> new.last_day))
            or (other.year = new.year - 1 and other.last_day + 1 <> new.first_day)
            or (other.year = new.year + 1 and other.first_day <> new.last_day + 1))
        """,
    ),
    // A foreign key to the learner would have a filing lock every learner's row.
    db.step(
      "create_filed_share",
      """
        create table filed_share (
          year bigint not null,
          number bigint not null,
          learner_id bigint not null,
          share jsonb not null,
          primary key (year, number, learner_id),
          foreign key (year, number) references filing)
        """,
    ),
    db_rules.on_update("filed_share_is_never_changed", "filed_share", "false"),
    db_rules.on_delete("filed_share_is_never_deleted", "filed_share", "false"),
    db.step(
      "give_amendments_a_reason",
      "alter table filing add column reason text check ((reason is null) = (number = 1))",
    ),
    db.step(
      "create_filed_enrollment",
      """
        create table filed_enrollment (
          year bigint not null,
          number bigint not null,
          learner_id bigint not null,
          enrollment_id bigint not null,
          primary key (year, number, learner_id, enrollment_id),
          foreign key (year, number) references filing)
        """,
    ),
    db_rules.on_update("filed_enrollment_is_never_changed", "filed_enrollment", "false"),
    db_rules.on_delete("filed_enrollment_is_never_deleted", "filed_enrollment", "false"),
    // It's null in the filings that were made before this.
    db.step("say_who_filed", "alter table filing add column filed_by jsonb"),
    // An older build would put its own keys back as it started, and split those learners again.
    db.step("compare_more_names_alike", "select 1 as compare_more_names_alike").block_rollback(),
  ]
}
