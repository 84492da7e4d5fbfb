# Learners who leave and return

Adults in a city's English classes often stop for a new job, and return at another school. This HTTP service on Postgres counts them correctly. Teachers record attendance, level tests and planned absences. The service takes records with the same name and date of birth for one learner, and divides that learner's classes into periods of participation. A period ends with an exit after a long silence from every school, and a coordinator sets how long that is.

Funders get each year's hours, level gains and returns, with no names, and teachers get a list of who is close to dropping out. A late register or a correction shows at once, except in a report that has been filed. [NOTES.md](NOTES.md) gives the rules, and the exact meaning of each figure.

## From a register to a funder's report

You need Stet, curl 7.82 or later, and Postgres 14 or later. This builds the server, and starts it on a development database:

```sh
ADMIN_TOKEN=only-for-trying-it-out stet run
```

Once it's listening, run the rest in another terminal. The ids are those of an empty database, so to start again, stop the server and remove the database's folder, which it names as it starts.

```sh
# api TOKEN METHOD PATH [BODY]
api() { curl -s -X "$2" "127.0.0.1:8080$3" -H "Authorization: Bearer $1" --json "${4-}"; echo; }
admin=only-for-trying-it-out

# ADMIN_TOKEN signs in as a coordinator, who adds accounts and hands out their tokens.
api $admin POST /accounts '{"name": "Tess Okafor", "role": "teacher"}'
api $admin POST /accounts '{"name": "City Fund", "role": "funder"}'
api $admin POST /accounts '{"name": "Rosa Diaz", "role": "coordinator"}'
token_of() { api $admin POST /accounts/$1/token | cut -d '"' -f 4; }
teacher=$(token_of 1) funder=$(token_of 2) rosa=$(token_of 3)

# Tess teaches at two schools, and enrolls Ana at each.
for n in 1 2; do
  api $rosa POST /sites "{\"name\": \"School $n\"}"
  api $rosa PUT /sites/$n/teachers/1
  api $teacher POST /sites/$n/classes '{"name": "Evening"}'
  api $teacher POST /sites/$n/enrollments '{"name": "Ana Lima", "born_on": "1990-05-17"}'
done

# Ana stops at one school, and returns at the other five months later.
api $teacher PUT /classes/1/registers/2025-09-08 '{"present": [{"enrollment_id": 1, "minutes": 120}]}'
api $teacher PUT /classes/2/registers/2026-02-02 '{"present": [{"enrollment_id": 2, "minutes": 90}]}'
api $teacher GET /learners/1   # She has two periods, and the first exits on 2025-09-08.

# Rosa files the year from July 2025, and the funder reads it.
api $rosa POST /reports/2025/filings '{}'
api $funder GET /reports/2025  # It has one learner, 3.50 hours and one return.
```

## What's proved, in short

These are proved for any records that the database returns:

- Changing schools is never an exit. Only a silence as long as the limit is, and an approved absence pauses it. The exit is dated to the last class.
- A gain has two tests within one period.
- A report adds up just the year's classes and events, and counts each learner id once in the city's total. What each learner adds to a new filing adds up to its figures.
- The at-risk list has the learners whose silence has reached the warning and not the limit, if they were last at one of the sites searched.
- A funder is never sent a person's name as a filing's `filed_by`.

No proof sees what a SQL statement returns or changes. So it's only tested that the right records are found and saved, that names join the right people, that teachers reach only their own learners, and that funders learn no other name. [The last section](#how-each-rule-is-checked) says where each proof stops.

## Routes

Send a token as `Authorization: Bearer …`. Only `GET /healthz` needs none. Teachers reach only their own sites, and get 404 for the rest, though a `site_id` filter gives an empty list for a site that's unknown or out of reach. Coordinators can do all that teachers can, at every site. A list takes `limit`, and the last page's `next` as `after`. A POST that's repeated with the same `Idempotency-Key` is done once, unless it makes a token.

| Who | Route | Body or query |
|-|-|-|
| Anyone signed in, including funders | `GET /reports/:year` | A funding year is known by the year in which it starts. A filed year gives its latest filing |
| | `GET /reports/:year/filings`, `GET /reports/:year/filings/:number` | The list has the oldest first |
| | `GET /sites`, `GET /policy` | |
| Teachers | `GET`, `POST /sites/:id/classes` | `name` |
| | `POST /sites/:id/enrollments` | `name`, `born_on`, and optionally `is_namesake` |
| | `GET /enrollments` | `?site_id`, `learner_id`, `born_on`, or part of a `name` |
| | `GET`, `PUT /classes/:id/registers/:day` | `present`, a list of `enrollment_id` and `minutes`. It replaces that day's register |
| | `GET /enrollments/:id/tests` | |
| | `PUT`, `DELETE /enrollments/:id/tests/:day` | `level`, a whole number from 0 to 1000 |
| | `POST /enrollments/:id/absences` | `first_day`, `last_day`, and a `reason` of work, health, family, travel or other |
| | `GET /absences`, `DELETE /absences/:id` | `?enrollment_id`, `status` |
| | `GET /learners/:id` | Their periods, transfers, exits, returns, gains and tests, at all sites |
| | `GET /at-risk` | `?site_id`. It isn't paged |
| Coordinators | `PUT /policy` | `exit_after_days` (90 at first), `warn_after_days` (60), `year_starts_in_month` (7) |
| | `POST /reports/:year/filings` | `{}`, or to amend, a `reason` of late_records, correction or new_limit |
| | `GET /reports/:year/filings/:number/learners` | Each `learner_id`, with their `share` as it was filed |
| | `GET /reports/:year/draft` | The report from today's records, by the year's own dates and limit |
| | `GET /reports/:year/changes` | Each `learner_id` whose share `now` isn't the one `filed`, with their `enrollments` |
| | `PUT /absences/:id/status` | A `status` of pending, approved or declined |
| | `PUT /enrollments/:id` | A corrected `name` and `born_on`. The reply adds [`matching_learner_ids`](#correcting-records) |
| | `POST /enrollments/:id/join` | The `learner_id` whose record this really is. Every enrollment of this one's learner moves there. Joining to its own learner changes nothing |
| | `POST /enrollments/:id/split` | Makes this one record a learner of its own. To move just one, split it and then join it |
| | `POST /sites` | `name` |
| | `GET`, `POST /accounts` | `name`, and a `role` of coordinator, teacher or funder |
| | `POST`, `DELETE /accounts/:id/token` | Replaces or revokes the account's token |
| | `GET /sites/:id/teachers` | |
| | `PUT`, `DELETE /sites/:id/teachers/:account_id` | |

## Filing a report

File a year once its last day has passed, and before you send its report to a funder. That saves the report for good, along with each learner's share, which is what they add to the figures of the `city` and its `sites`. The report's `open_periods` says how many learners may yet add an exit to the year. If a register comes in late, amend the filing. This goes on from the example above:

```sh
api $teacher PUT /classes/2/registers/2026-02-09 '{"present": [{"enrollment_id": 2, "minutes": 90}]}'
api $funder GET /reports/2025        # This is still filing 1.
api $rosa GET /reports/2025/draft    # This has 5.00 hours.
api $rosa GET /reports/2025/changes  # Learner 1 went from 210 minutes to 300.
api $rosa POST /reports/2025/filings '{"reason": "late_records"}'  # This makes filing 2.
```

**Check the policy's month before a year's first filing,** since no amendment changes its dates. The unfiled years beside it give way, so a change of month can make a short or a long year. A filed year keeps its silence limit too, until an amendment for `new_limit` takes the policy's.

**File with your own token.** Each filing says for good who made it, as in `"filed_by": {"account_id": 3, "name": "Rosa Diaz"}`, where a funder gets a `name` of null. ADMIN_TOKEN's filings only have an `account_id` of null and the name "Administrator", and those from before filers were recorded have no `filed_by`. A coordinator who replaces another's token can file as them, and nothing in the filing shows it.

Filing is refused with 409 and one of these codes. The changes of an unfiled year get `not_filed` too.

| Code | Why |
|-|-|
| `year_not_over` | The year's last day hasn't passed. This comes ahead of the other three |
| `already_filed` | The year is filed, and there's no `reason` |
| `not_filed` | There's a `reason`, and the year isn't filed |
| `nothing_changed` | The limit and every share would be as in the latest filing |

## Correcting records

**Correcting a name or a date of birth joins and splits nothing.** The reply's `matching_learner_ids` lists every other learner who has an enrollment with that name and date of birth, lowest first. They may be namesakes, so look at each with `GET /enrollments?learner_id=` and `GET /learners/:id`. Join those who are the same person, or they're still counted twice.

A register or a level test from before an enrollment's date of birth gets 400 with the code `before_birth` and the enrollment's id, and nothing is saved. So does a correction that moves the birth past one of that enrollment's classes or tests. The day of birth itself is allowed, and absences aren't compared with it. Such records that an older build saved still count until they're removed.

No other mistyped year in the past is caught. So a register dated 2014 in place of 2024 makes a false exit and return, until an empty register replaces it.

## How names are compared

Learners' names are compared without their spaces, hyphens, apostrophes and full stops, wherever those stand, and without case or accents. So "Ana De La Cruz" is "Ana Delacruz", and "Awa N’Diaye" is "AWA NDIAYE". Invisible characters don't count, including control characters, U+2800 and U+FFF9 to U+FFFB, and nor does how a keyboard encodes a letter, as with half-width Japanese. That one rule serves for joining at enrollment, for both of its 409 refusals, for a correction's matches and for searching by part of a name, whenever the name was saved. Names are shown as they were typed. A learner's name, or a name that's searched for, gets 400 if it has U+0000, or nothing left to compare.

The rule has limits, and a coordinator mends what it gets wrong:

- Spelling, the order of names and the date of birth count, and so does other punctuation, such as a comma. "Ana Lima" is neither "Anna Lima" nor "Lima Ana", until the records are joined.
- Two people with one date of birth whose names compare alike, such as "Li Na" and "Lina", are taken for one, unless the second is enrolled with `is_namesake` or split off later.
- Accents are ignored in the Latin, Greek and Cyrillic alphabets, though й isn't и, and so are the optional vowel marks of Arabic and Hebrew. Other scripts' marks, such as Hindi's vowel signs, are spelling. Ancient Greek's ᾳ is taken for α, and not for the ΑΙ of its capitals.
- An invisible character can decide between й and и. With a control character, U+2800 or one of U+FFF9 to U+FFFB between и and a combining breve, they're still й. With any other, such as U+200B, they're и.
- Two encodings are one letter if Unicode's normal forms say so. So are Bengali's ৎ and Malayalam's ൺ, ൻ, ർ, ൽ, ൾ and ൿ when they're typed as a consonant and a virama, Thai's แ as เ twice, and Devanagari's आ as अ and its vowel sign. Other letters that only look alike stay different, as Қ and К do.
- Enrollments that were saved as separate learners stay so until they're joined, even if their names compare alike.

## Running it for a city

`stet release` builds it for production. Give it a random ADMIN_TOKEN, such as `openssl rand -hex 16` prints. DATABASE_URL names the database, HOST and PORT say where it listens, and HOSTS lists its public names. TIME_ZONE, such as America/Chicago, says when the city's day ends, and is UTC if it isn't set.

### Upgrading

The server brings an older database up to date as it starts. Stop any older copies first, since they ignore filings, and their joins may move only one enrollment. Those that compare names by an older rule may not be able to enroll, join or split, and won't start again afterward. Upgrading moves no enrollment, so where an earlier join left half of a learner behind, join that half too.

### When a coordinator leaves

Revoking a coordinator's token doesn't end the tokens that they handed out, since that would lock out every teacher whom they set up. They may have kept any token that they saw, so:

1. If they knew ADMIN_TOKEN, restart every copy of the server with a new one. No route revokes it.
2. Revoke their own token, with `DELETE /accounts/:id/token`.
3. Replace every other token that they made or saw, with `POST /accounts/:id/token`. Begin with coordinators' tokens, which can make more. The accounts don't say who made a token, so if in doubt, replace them all.
4. Look through `GET /accounts`, and revoke the token of any account that shouldn't be there.

### Speed and limits

With 60,000 learners and 5 million classes on four cores, a report took about 4 seconds, and the server used under 100 MB. A filing took 2 to 3 seconds longer, and every teacher's register was saved within a second. With 10,000 classes for each learner, a report took about 3 seconds for 180 learners, and 20 for 1,000. A page of changes takes at most three times as long as the year's draft, plus two seconds, even just after a filing and however many learners belong to other years.

Unfiled reports, drafts, new filings, pages of changes and at-risk lists take turns, so that they can't hold up teachers. Each copy of the server runs at most four at once, and two for one caller. One that has waited four minutes gets 429.

Past any of these limits a request fails, and never leaves anyone out:

- One learner's records have to fit in a request's 256 MiB, and be worked through in 250 ms. Take 500,000 classes for one learner as the limit. A million still worked, and 1.5 million got 507.
- A request has five minutes, including its wait for a turn. That's enough for about 150 million classes among the learners whom it covers.

## How each rule is checked

`stet prove --thorough` proves the claims, and `stet test --thorough --scripts` runs the tests. After `stet build`, slow/full_size.sh runs three of the scripts at their full size. The numbers below are those of the rules in NOTES.md.

### What's proved

Only the parts of the rules that are listed here are proved. Time is proved in `minutes`, and `hours` are only tested.

**Periods (1 to 4).** Each learner gets just their own classes, tests and approved absences, of the rows that Postgres returns. Every class is in exactly one period, which ends just when the days that no approved absence covers reach the limit. A gain is measured from the best earlier test in its period, and none is missed or counted twice. A learner's events are exactly their transfers, exits, returns and gains. That `GET /learners/:id` shows these, by the policy's limit and today's date, is only tested.

**Reports (1, 4, 5 and 11).** Each learner who was found adds exactly their classes and events in the year, to the city's figures and each listed site's. No exit or return is counted without a silence as long as the limit, and no gain across one. A draft or an unfiled year's report is for the year that was asked for, as of today, under the latest filing's limit or else the policy's, and has no `filed_by`. A filed year's report is the latest filing that was found, unchanged apart from `filed_by`. `open_periods` counts those with an open period whose last class is in the year.

**Filings (12 to 15).** A filed year has the dates that were read from its filing, and an unfiled one follows the policy's month at each end that has no filed year beside it. Each year begins the day after the last one ends, given that the filed years fit together. A share is exactly what its learner adds, and a new filing's shares add up to its figures. They're only sent to the database if the dates, the limit, the latest filing and the day haven't changed meanwhile. `filed_by` has the caller's account id, and no other route can write a filing. Of the learners whom a page of changes compares, it finds each whose share differs. Choosing those learners and cutting the page are only tested. It's also only tested that the filer's name is their account's, that a new filing matches the draft, that it and its changes use the right year, dates and limit, and that a filing's number gets that filing.

**The at-risk list (11 and 16).** Whoever leaves by one more silent day was at risk on that day, and the search goes far enough back for everyone who is. Of the learners who were found, the list has just those who are at risk and attended a searched site on the day of their last class. Of several such sites, it shows the one with the highest id. That they're listed once, and that the sites searched are the caller's own, narrowed by `site_id`, is only tested.

**Who reaches what (6, 7 and 9).** These are about which code can run, and take the functions in src/access.stet as they are:

- Only the modules for sites, the policy and reports can use a kind of caller that lets a funder in. Their five such handlers reach no account and no share, and reach enrollments only through a view. A new handler there needs its own claim. That the view has no names, and that the other kinds of caller refuse a funder, is only tested.
- A history is only loaded from every site for a report, a filing, a draft, its changes, the at-risk list, or a learner who was found among the caller's own enrollments. A teacher gets such an enrollment by enrolling anyone whose name and date of birth they know. New code in src/histories.stet could read other sites' records without breaking this proof.
- The at-risk list shows only enrollments that were found among the caller's own. That either search keeps to the caller's sites is only tested.
- Only enrolling, correcting, joining and splitting can write to enrollments, and only the last two reach the statement that moves one. A new route could still call their handlers, which a test looks for.

**Load.** The two searches of the whole city's attendance only run in a long read, and the library gives those at most a quarter of the connections. Learners are only worked on together if they have fewer than 50,000 each of classes, tests and absences. That callers take turns is only tested.

### What's checked as it runs

The database refuses these, even in a migration or in SQL that's run by hand:

- It won't change an enrollment's learner unless the statement adds one to `times_moved`, as only a join's or a split's does (9).
- It won't add a class or a test before its enrollment's birth, or move a birth past one (10). That just those requests get `before_birth` is tested.
- It won't update or delete a filing, its shares or its record of whose each enrollment was (12), though SQL that's run by hand could add a share. Nor will it take a filing whose dates don't fit its year's earlier filings or its neighbors' (13).

That no learner is added to a report twice is checked on every call.

### What's only tested

- **Finding the records (11 and 14).** Drawn records, joins, splits and amendments go through the server. Its reports, at-risk lists, saved shares and changes are compared with a day-by-day model, which also says which limit an amendment takes and when nothing has changed. Other tests try both sides of each query's limit on rows.
- **Saving a filing (12, 13 and 15).** Simulated faults test that it's saved whole or not at all. Overlapping requests test that it has one moment's records and its own filer, and that years still meet. A script holds one partway through its save, and tests that 800 registers are saved meanwhile, and that another copy's filing waits for it.
- **What funders learn (6).** One scene is played twice with different names and dates of birth, and every reply to a funder has to be the same. Names do decide which records are one person, and so affect the counts.
- **What teachers reach (7).** Every route is tried as another school's teacher and as one who has left, and a teacher's replies mustn't change with another school's records. That leaves out reports, gaps in ids, how long a reply takes, and enrolling, which is meant to find a learner at any school.
- **Names, joins and corrections (8 and 9).** Made-up names are typed in many ways, including by the first release, and case and encoding are tried on every character up to U+1FFFF. Drawn requests test whom a join moves and a correction lists, and that nothing else moves an enrollment.
- **Size and speed.** The scripts in test/ give the built program large cities, long histories, and filings through two copies at once. They also time pages of changes.
- **The rest.** Tests cover signing in, revoked tokens, today's date, which sites a report lists, the order of lists, a learner's story and the JSON.
