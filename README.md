# Learners who leave and return

An HTTP service on Postgres for a city's adult English classes. Teachers record attendance, level tests and planned absences. The service joins each learner's records across sites, derives their periods of participation, and reports hours, level gains and returns by funding year, plus who is close to dropping out. Nothing derived is stored, so a late register or a correction shows at once.

## Running it

Postgres 14 or later has to be installed.

    export ADMIN_TOKEN=$(openssl rand -hex 16)
    TIME_ZONE=America/Chicago stet run

That builds it and serves http://127.0.0.1:8080 on a development database. `stet release` builds it for production, where DATABASE_URL names the database. HOST and PORT say where it listens, and HOSTS lists its public names. TIME_ZONE says when the city's day ends, and is UTC if it isn't set.

It brings an older database up to date as it starts. Stop any older copies first: they can't enroll most names after that, and won't start again.

ADMIN_TOKEN signs in as a coordinator. Here a learner stops at one school and returns at another:

```sh
api() { curl -s -X "$1" "127.0.0.1:8080$2" -H "Authorization: Bearer $ADMIN_TOKEN" ${3:+--json} ${3:+"$3"}; echo; }
for n in 1 2; do
  api POST /sites "{\"name\": \"School $n\"}"
  api POST /sites/$n/classes '{"name": "Evening"}'
  api POST /sites/$n/enrollments '{"name": "Ana Lima", "born_on": "1990-05-17"}'
done
api PUT /classes/1/registers/2025-09-08 '{"present": [{"enrollment_id": 1, "minutes": 120}]}'
api PUT /classes/2/registers/2026-02-02 '{"present": [{"enrollment_id": 2, "minutes": 90}]}'
api GET /learners/1     # two periods, the first with an exit on 2025-09-08
api GET /reports/2025   # one learner, 3.50 hours and one return
```

## Routes

Send a token as `Authorization: Bearer …`. Teachers reach only their own sites, and get 404 for the rest. Coordinators can do all that teachers can, at every site. A list takes `limit`, and the last page's `next` as `after`. A POST that's repeated with the same `Idempotency-Key` is done once, unless it makes a token.

| Who | Route | Body or query |
|-|-|-|
| Anyone signed in, including funders | `GET /reports/:year` | A funding year is known by the year in which it starts |
| | `GET /sites`, `GET /policy` | |
| Teachers | `GET`, `POST /sites/:id/classes` | `name` |
| | `POST /sites/:id/enrollments` | `name`, `born_on`, and optionally `is_namesake` |
| | `GET /enrollments` | `?site_id`, `learner_id`, `born_on`, or part of a `name` |
| | `GET`, `PUT /classes/:id/registers/:day` | `present`, a list of `enrollment_id` and `minutes`. It replaces that day's register |
| | `GET /enrollments/:id/tests` | |
| | `PUT`, `DELETE /enrollments/:id/tests/:day` | `level`, a whole number from 0 to 1000 |
| | `POST /enrollments/:id/absences` | `first_day`, `last_day`, and a `reason` of work, health, family, travel or other |
| | `GET /absences`, `DELETE /absences/:id` | `?enrollment_id`, `status` |
| | `GET /learners/:id` | Their periods, transfers, exits, returns, gains and tests, at all sites |
| | `GET /at-risk` | `?site_id`. It isn't paged |
| Coordinators | `PUT /policy` | `exit_after_days` (90 at first), `warn_after_days` (60), `year_starts_in_month` (7) |
| | `PUT /absences/:id/status` | A `status` of pending, approved or declined |
| | `PUT /enrollments/:id` | A corrected `name` and `born_on` |
| | `POST /enrollments/:id/join` | The `learner_id` whose record this really is |
| | `POST /enrollments/:id/split` | Makes this record a learner of its own |
| | `POST /sites` | `name` |
| | `GET`, `POST /accounts` | `name`, and a `role` of coordinator, teacher or funder |
| | `POST`, `DELETE /accounts/:id/token` | Replaces or revokes the account's token |
| | `GET /sites/:id/teachers` | |
| | `PUT`, `DELETE /sites/:id/teachers/:account_id` | |

`GET /healthz` needs no token. NOTES.md has the exact meaning of each figure. With 60,000 learners and 5 million attendance records, a report took about 4 seconds on four cores, and the server used under 100 MB.

## How names are compared

Learners' names are compared without their spaces, hyphens, apostrophes and full stops, wherever those stand, and without case or accents. So "Ana De La Cruz" is "Ana Delacruz", and "Awa N’Diaye" is "AWA NDIAYE". That one rule serves for joining at enrollment, for both of its 409 refusals and for searching by part of a name, whenever the name was saved. Names are shown as they were typed. A learner's name, or a name that's searched for, gets 400 if it has nothing left to compare.

The rule has limits, and a coordinator mends what it gets wrong:

- Spelling, the order of names and the date of birth count, and so does other punctuation, such as a comma. "Ana Lima" is neither "Anna Lima" nor "Lima Ana", until the records are joined.
- Two people with one date of birth whose names compare alike, such as "Li Na" and "Lina", are taken for one, unless the second is enrolled with `is_namesake` or split off later.
- Accents are ignored in the Latin, Greek and Cyrillic alphabets, though й isn't и, and so are the optional vowel marks of Arabic and Hebrew. Other scripts' marks, such as Hindi's vowel signs, are spelling. So are a few rare capitals, such as Ɫ, and the hyphens and stops of rare scripts.
- Enrollments that were saved as separate learners stay so until they're joined, even if their names compare alike.

## What's proved

These are about the functions in src/rules/, for any records and policy that they're given.

- Every class is in exactly one period. A class is in the same period as the one before unless the silence between them reached the limit, whichever schools they were at.
- A period has an exit just when such a silence follows it, and the exit is dated to its last class.
- A silence is exactly the days in between that no approved absence covers, even if absences overlap.
- A gain has two tests on different days of one period, and is measured from the best earlier test in it. No gain in a period is missed, and no level in it is counted twice.
- The city's total counts each learner id that attended in the year once, and all of their minutes in it. Each funding year begins the day after the last one ends.
- A learner is at risk just when their silence has reached the warning and not the limit. Whoever leaves by one more silent day was at risk on that day.

## What's only tested or checked

- Deciding which records are one person, loading them from Postgres (including which absences are approved, and which learners to look at), and writing the replies are only tested.
- So are the counts of exits, returns, transfers and gains in a report, and each site's figures. They're compared with a day-by-day model, and test/city.py compares the built program's citywide figures with another.
- The rule for names is tested on made-up names that are typed in many ways, some of them saved by the first release. The same test checks that enrolling, correcting and upgrading move no enrollment to another learner.
- That funders see no names, and teachers only their own learners, is tested by trying every route. The reports' queries also read learners through a view that has no names.
- That no learner is added to a report twice is checked on every call.
