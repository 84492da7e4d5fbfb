# Learners who leave and return

An HTTP service on Postgres for a city's adult English classes. Teachers record attendance, level tests and planned absences. The service joins the records that have the same name and date of birth at different sites, derives their periods of participation, and reports hours, level gains and returns by funding year, plus who is close to dropping out. A late register or a correction shows at once, except in a report that's been [filed](#filing-a-report).

## Running it

Postgres 14 or later has to be installed.

    export ADMIN_TOKEN=$(openssl rand -hex 16)
    TIME_ZONE=America/Chicago stet run

That builds it and serves http://127.0.0.1:8080 on a development database. `stet release` builds it for production, where DATABASE_URL names the database. HOST and PORT say where it listens, and HOSTS lists its public names. TIME_ZONE says when the city's day ends, and is UTC if it isn't set.

It brings an older database up to date as it starts. Stop any older copies first, since they ignore filings, and their joins may move only one enrollment. Those that compare names by an older rule may not be able to enroll, join or split, and won't start again afterward. Upgrading moves no enrollment, so where an earlier join left half of a learner behind, join that half too.

ADMIN_TOKEN signs in as a coordinator. Here a learner stops at one school and returns at another:

```sh
api() { curl -s -X "$1" "127.0.0.1:8080$2" -H "Authorization: Bearer $ADMIN_TOKEN" ${3:+--json} ${3:+"$3"}; echo; }
for n in 1 2; do
  api POST /sites "{\"name\": \"School $n\"}"
  api POST /sites/$n/classes '{"name": "Evening"}'
  api POST /sites/$n/enrollments '{"name": "Ana Lima", "born_on": "1990-05-17"}'
done
api PUT /classes/1/registers/2025-09-08 '{"present": [{"enrollment_id": 1, "minutes": 120}]}'
api PUT /classes/2/registers/2026-02-02 '{"present": [{"enrollment_id": 2, "minutes": 90}]}'
api GET /learners/1     # two periods, the first with an exit on 2025-09-08
api GET /reports/2025   # one learner, 3.50 hours and one return
```

## Routes

Send a token as `Authorization: Bearer …`. Teachers reach only their own sites, and get 404 for the rest. But a `site_id` filter gives an empty list for a site that's unknown or out of reach. Coordinators can do all that teachers can, at every site. A list takes `limit`, and the last page's `next` as `after`. A POST that's repeated with the same `Idempotency-Key` is done once, unless it makes a token.

| Who | Route | Body or query |
|-|-|-|
| Anyone signed in, including funders | `GET /reports/:year` | A funding year is known by the year in which it starts. A filed year gives its latest filing |
| | `GET /reports/:year/filings`, `GET /reports/:year/filings/:number` | The list has the oldest first |
| | `GET /sites`, `GET /policy` | |
| Teachers | `GET`, `POST /sites/:id/classes` | `name` |
| | `POST /sites/:id/enrollments` | `name`, `born_on`, and optionally `is_namesake` |
| | `GET /enrollments` | `?site_id`, `learner_id`, `born_on`, or part of a `name` |
| | `GET`, `PUT /classes/:id/registers/:day` | `present`, a list of `enrollment_id` and `minutes`. It replaces that day's register |
| | `GET /enrollments/:id/tests` | |
| | `PUT`, `DELETE /enrollments/:id/tests/:day` | `level`, a whole number from 0 to 1000 |
| | `POST /enrollments/:id/absences` | `first_day`, `last_day`, and a `reason` of work, health, family, travel or other |
| | `GET /absences`, `DELETE /absences/:id` | `?enrollment_id`, `status` |
| | `GET /learners/:id` | Their periods, transfers, exits, returns, gains and tests, at all sites |
| | `GET /at-risk` | `?site_id`. It isn't paged |
| Coordinators | `PUT /policy` | `exit_after_days` (90 at first), `warn_after_days` (60), `year_starts_in_month` (7) |
| | `POST /reports/:year/filings` | `{}`, or to amend, a `reason` of late_records, correction or new_limit |
| | `GET /reports/:year/filings/:number/learners` | Each `learner_id`, with their `share` as it was filed |
| | `GET /reports/:year/draft` | The report from today's records, by the year's own dates and limit |
| | `GET /reports/:year/changes` | Each `learner_id` whose share `now` isn't the one `filed`, with their `enrollments` |
| | `PUT /absences/:id/status` | A `status` of pending, approved or declined |
| | `PUT /enrollments/:id` | A corrected `name` and `born_on`. The reply adds [`matching_learner_ids`](#after-a-correction) |
| | `POST /enrollments/:id/join` | The `learner_id` whose record this really is. Every enrollment of this one's learner moves there. Joining to its own learner changes nothing |
| | `POST /enrollments/:id/split` | Makes this one record a learner of its own. To move just one, split it and then join it |
| | `POST /sites` | `name` |
| | `GET`, `POST /accounts` | `name`, and a `role` of coordinator, teacher or funder |
| | `POST`, `DELETE /accounts/:id/token` | Replaces or revokes the account's token |
| | `GET /sites/:id/teachers` | |
| | `PUT`, `DELETE /sites/:id/teachers/:account_id` | |

`GET /healthz` needs no token. NOTES.md has the exact meaning of each figure. With 60,000 learners and 5 million attendance records, a report took about 4 seconds on four cores, and the server used under 100 MB. Unfiled reports, drafts, new filings, pages of changes and at-risk lists take turns, so that they can't hold up teachers: each copy runs four at once at most, and two for one caller. One that has waited four minutes gets 429.

They work when every learner has 10,000 classes. With 180 such learners a report took about 3 seconds, and with 1,000 about 20. Two limits remain, and past either the request fails, and never leaves anyone out:

- One learner's records are loaded together, so they have to fit in a request's 256 MiB and be worked through in 250 ms. Take 500,000 classes for one learner as the limit. A million still worked on the same four cores, and 1.5 million got 507.
- A request has five minutes, including its wait for a turn. That's enough for about 150 million classes among the learners whom it covers.

## Filing a report

File a year once its last day has passed, and before you send its report to a funder. That saves the report for good, along with each learner's share of it, which is what they add to the figures of the `city` and its `sites`. The report's `open_periods` says how many learners may yet add an exit to the year.

```sh
api POST /reports/2025/filings '{}'   # filing 1, with 3.50 hours
api PUT /classes/2/registers/2026-02-09 '{"present": [{"enrollment_id": 2, "minutes": 90}]}'
api GET /reports/2025                 # still filing 1
api GET /reports/2025/draft           # 5.00 hours
api GET /reports/2025/changes         # learner 1, from 210 minutes to 300
api POST /reports/2025/filings '{"reason": "late_records"}'   # filing 2
```

**File with your own token,** and not with ADMIN_TOKEN as this example does. Each filing says for good who made it, as in `"filed_by": {"account_id": 7, "name": "Rosa Diaz"}`, and ADMIN_TOKEN's only have an `account_id` of null and the name "Administrator". Funders see no person's name, so they get a coordinator's `account_id` with a `name` of null. Filings from before this was recorded have no `filed_by`. A coordinator who replaces another's token can file as them, and nothing in the filing shows it.

Filing gets 409 with one of these codes, and the changes of an unfiled year get `not_filed` too:

| Code | Why |
|-|-|
| `year_not_over` | The year's last day hasn't passed. This comes ahead of the other three |
| `already_filed` | The year is filed, and there's no `reason` |
| `not_filed` | There's a `reason`, and the year isn't filed |
| `nothing_changed` | The limit and every share would be as in the latest filing |

A filed year keeps its dates, and the unfiled years beside it give way, so a change of month can make a short or a long year. **Check the policy's month before a year's first filing,** since no amendment changes its dates. It keeps its silence limit too, until an amendment for `new_limit` takes the policy's.

With 60,000 learners and 5 million attendance records, a filing took 2 to 3 seconds longer than a report, and every teacher's register was saved within a second. A page of changes takes at most three times as long as the year's draft, plus two seconds, even just after a filing and however many learners belong to other years. It stops once it's full, so it's quicker when there are many.

## When a coordinator leaves

Revoking a coordinator's token doesn't end the tokens that they handed out, since that would lock out every teacher whom they set up. They may have kept any token that they saw, so:

1. If they knew ADMIN_TOKEN, restart every copy of the server with a new one. No route revokes it.
2. Revoke their own token, with `DELETE /accounts/:id/token`.
3. Replace every other token that they made or saw, with `POST /accounts/:id/token`. Begin with coordinators' tokens, which can make more. The accounts don't say who made a token, so if in doubt, replace them all.
4. Look through `GET /accounts`, and revoke the token of any account that shouldn't be there.

## After a correction

Correcting a name or a date of birth joins nothing. Its reply has `matching_learner_ids`, which lists every other learner who has an enrollment at any site with that name and date of birth, lowest first. **Check each of these, and join those who are the same person,** or they're still counted twice. Look at one with `GET /enrollments?learner_id=` and `GET /learners/:id`, since they may be a namesake, and join them with `POST /enrollments/:id/join`.

## Mistyped dates

A register or a level test that's dated before an enrollment's date of birth gets 400 with the code `before_birth` and the enrollment's id, and nothing is saved. So does a correction that changes the date of birth to a day after one of that enrollment's classes or tests. The day of birth itself is allowed, and absences aren't compared with it. Such records that an older build saved still count until they're removed.

Other mistyped years aren't caught: any day from the birth until today is accepted. So a register dated 2014 in place of 2024 makes a false exit and return, until an empty register replaces it.

## How names are compared

Learners' names are compared without their spaces, hyphens, apostrophes and full stops, wherever those stand, and without case or accents. So "Ana De La Cruz" is "Ana Delacruz", and "Awa N’Diaye" is "AWA NDIAYE". Invisible characters don't count, including control characters, U+2800 and U+FFF9 to U+FFFB, and nor does how a keyboard encodes a letter, as with half-width Japanese. That one rule serves for joining at enrollment, for both of its 409 refusals, for a correction's matches and for searching by part of a name, whenever the name was saved. Names are shown as they were typed. A learner's name, or a name that's searched for, gets 400 if it has U+0000, or nothing left to compare.

The rule has limits, and a coordinator mends what it gets wrong:

- Spelling, the order of names and the date of birth count, and so does other punctuation, such as a comma. "Ana Lima" is neither "Anna Lima" nor "Lima Ana", until the records are joined.
- Two people with one date of birth whose names compare alike, such as "Li Na" and "Lina", are taken for one, unless the second is enrolled with `is_namesake` or split off later.
- Accents are ignored in the Latin, Greek and Cyrillic alphabets, though й isn't и, and so are the optional vowel marks of Arabic and Hebrew. Other scripts' marks, such as Hindi's vowel signs, are spelling. Ancient Greek's ᾳ is taken for α, and not for the ΑΙ of its capitals.
- An invisible character can decide between й and и. With a control character, U+2800 or one of U+FFF9 to U+FFFB between и and a combining breve, they're still й. With any other, such as U+200B, they're и.
- Two encodings are one letter if Unicode's normal forms say so. So are Bengali's ৎ and Malayalam's ൺ, ൻ, ർ, ൽ, ൾ and ൿ when they're typed as a consonant and a virama, Thai's แ as เ twice, and Devanagari's आ as अ and its vowel sign. Other letters that only look alike stay different, as Қ and К do.
- Enrollments that were saved as separate learners stay so until they're joined, even if their names compare alike.

## What's proved

The numbers are those of the rules in NOTES.md, and only the parts of them that are listed here are proved. No proof sees what a SQL statement returns or changes, so finding the right records and saving them are only tested. Time is proved in `minutes`, and the `hours` that are shown are only tested.

**Periods and events (1 to 4),** for any records and policy:

- Every class is in exactly one period. A class is in the same period as the one before unless the silence between them reached the limit, whichever schools they were at.
- A period has an exit just when such a silence follows it, and the exit is dated to its last class.
- A silence is exactly the days in between that no approved absence covers, even if absences overlap.
- A gain has two tests on different days of one period, and is measured from the best earlier test in it. No gain in a period is missed, and no level in it is counted twice.
- A learner's events are exactly their transfers, exits, returns and gains, once each, at the day and site that NOTES.md gives.
- Of the rows that Postgres returns, each learner gets all of their own classes and tests, just their approved absences, and nothing of anyone else's.

It's only tested that `GET /learners/:id` shows these, by the policy's limit and today's date.

**Reports (1, 4, 5 and 11):**

- Each learner adds exactly their classes and events in the year to the city's figures, and those at a site to that site's. The city's total counts each learner id that attended once.
- No exit or return is counted, for the city or a site, unless the learner stayed away from every school for as long as the limit. No gain is counted across such a silence.
- A draft, or an unfiled year's report, is for the year that was asked for, as of today. It uses the limit of the year's latest filing, or the policy's if there's none.
- Such a report shows the figures of all the learners who were found, for the city and for each site that it lists. It has no `filed_by`.
- A filed year's report is the latest filing that was found, unchanged apart from `filed_by`.
- A learner adds one to `open_periods` just when they have a period with no exit whose last class is in the year.
- A learner with no class or test in the year would add nothing, so the query can leave them out.

**Filings (12 to 15):**

- A filed year has the dates that were read from its filing. An unfiled one follows the policy's month at each end that has no filed year beside it. Each year begins the day after the last one ends, given that the filed years fit together, which the database checks. A report shows those dates.
- A share is exactly what its learner adds, for the city and for each site where they add anything, by id. Someone who adds nothing has none.
- A new filing's shares add up to its figures, for the city and each site that it lists.
- Those figures and shares are the ones sent to the database, and only if the dates, the limit, the latest filing and the day haven't changed since they were worked out.
- Of the learners whom a page of changes compares, it finds each one whose share differs from the filed one. Choosing those learners and cutting the page are only tested.
- A new filing's `filed_by` has its caller's account id, or for ADMIN_TOKEN, null and "Administrator". That the name is that account's is only tested.
- A funder never gets an account's name in `filed_by`, whether in a year's report, a filing or a list of filings (6).
- Of the routes, only filing can write to the tables of filings.

It's only tested that a new filing matches the draft, that it and its changes use the right year, dates and limit, and that asking for a filing by number gets that one.

**The at-risk list (11 and 16):**

- A learner is at risk just when their silence has reached the warning and not the limit. Whoever leaves by one more silent day was at risk on that day.
- Whoever is at risk has had a class or an approved absence within the limit, and the list's search goes that far back.
- Of the learners who were found, the list has just those who are at risk and attended one of the sites searched on the day of their last class. If they attended several of those that day, it shows the one with the highest id. That they're listed only once, and that the sites searched are the caller's own, narrowed by `site_id`, is only tested.

**Who reaches what (6, 7 and 9).** These are about which code can run, and take the functions in src/access.stet as they are:

- Only the modules for sites, the policy and reports can use a kind of caller that lets a funder in. That `Educator` and `Coordinator` refuse one is tested on every route, which would also catch a new kind that did not. The five handlers that do let one in can read only the sites, the policy, filings without their shares, attendance, tests, absences and a view of enrollments. That the view has no names is tested, and a new handler in those modules needs a claim of its own.
- The code that loads a learner's history from every site only runs for a report, a filing, a draft, its changes, the at-risk list, or a learner who was found among the caller's own enrollments. A teacher gets such an enrollment by enrolling anyone whose name and date of birth they know. New code in src/histories.stet could read other sites' records without breaking this proof.
- The at-risk list shows only enrollments that were found among the caller's own. That either search keeps to the caller's sites is only tested.
- Of the routes, only enrolling, correcting, joining and splitting can write to enrollments, and only the last two can reach the statement that moves one. A new route could still call the handler for a join or a split, which a test looks for.

**Load.** The two queries that search the whole city's attendance only run in a long read, and the library gives those a quarter of the database's connections at most. That callers take turns is tested. Several learners are only worked on together if they have fewer than 50,000 classes, and the same goes for tests and absences.

## What's checked as it runs

- The database refuses to change an enrollment's learner unless the statement also adds one to its `times_moved`, as only a join's or a split's does. That covers migrations and SQL run by hand too.
- The database refuses any write that would add a class or a test before its enrollment's birth, or move a birth past one (10). That just those requests get `before_birth` is tested on drawn requests, and on two that are sent at once.
- The database refuses to update or delete a filing, its shares or its record of whose each enrollment was (12). Who made it is in the filing's own row. It also refuses a filing whose dates differ from the year's earlier ones, or don't meet those of a filed year beside it (13).
- That no learner is added to a report twice is checked on every call.

## What's only tested

- Which learners and rows the queries find. Drawn records, joins and splits go through the server, and the city's figures, each site's and each at-risk list are compared with a day-by-day model. test/city.py compares the built program's citywide figures with another.
- That saved shares add up to their filing, that the changes add up to the draft less the filing (14), which limit an amendment takes, and when it gets `nothing_changed`. Drawn records, joins, splits, limits and amendments go through the server, and are compared with the same model. test/large_filing.py adds them up for 60,000 learners, filed through two copies of the built program while teachers save registers. slow/full_size.sh, which is run by hand, gives them 5 million classes.
- How long a page of changes takes. test/six_years.py and test/drawn_years.py time the built program just after filings, while Postgres's statistics are out of date. slow/full_size.sh, which is run by hand, gives each of six years 60,000 learners. That a page misses nobody is also tested with learners whose ids are far apart.
- That a filing is saved whole or not at all is tested under simulated faults. That it has one moment's records, and that years still meet when filings and changes of month arrive at once (13), are tested with requests that overlap.
- That each filing reads back with its own filer (12 and 15) is tested after amendments, ended tokens, a restart and an upgrade, and with coordinators who file at once, through one copy and through two.
- That no class, test or absence is lost where a query stops at its limit (11) is tested on either side of that limit. test/long_histories.py gives the built program 180 learners with 10,000 classes each. slow/full_size.sh, which is run by hand, gives them as many tests and absences too, and files their year.
- That funders learn nothing of names. One scene is played twice with different names and dates of birth, including the name of the coordinator who files, and every reply to a funder has to be the same, including refusals. Names do decide which records are one person, and so affect the counts in that way.
- That teachers reach only their own learners. Every route is tried as another school's teacher and as one who has left, and a teacher's replies mustn't change with another school's records. That leaves out reports, which everyone shares, gaps in ids, and enrolling, which is meant to find a learner at any school. No test measures how long a reply takes.
- That a revoked or replaced token can't finish a write is tried on every route that writes.
- That no route but a join or a split moves an enrollment is tried on every route, as a coordinator and a teacher.
- That a join moves a whole learner and nobody else (9) is tested on drawn joins and splits, and on joins that are sent at once.
- That a correction lists just the other learners whom it matches is tested on drawn enrollments, joins and corrections, and on two corrections that are sent at once.
- The rule for names (8), and so which records are one person, is tested on made-up names that are typed in many ways, some of them saved by the first release. The same test checks that enrolling, correcting and upgrading move no enrollment to another learner. Case and encoding are also tried on every character up to U+1FFFF, and each letter that can be typed in two parts beside every character of its script.
- Signing in, today's date in the city, turning minutes into hours, which sites a report lists, the order of lists, laying out a learner's story and writing the JSON.
