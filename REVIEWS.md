# Reviews

## 2027-01-08, at dac9205

Two small bugs. Neither loses data or shows anyone what isn't theirs.

### Bugs

**1. A page of changes can take 40 times as long as a report.**

- Input: a city of 40 schools, with 60,000 new learners in each year from 2020 to 2025, and four classes each. The years up to 2024 have 11 filings between them, and Postgres's statistics are then up to date (I ran ANALYZE). File 2025, enter one late class, and ask for `GET /reports/2025/changes`.
- Right answer: the one change, in a few seconds. README.md says that a page with few changes comes close to taking as long as a report, and the draft took 0.8 s.
- What it did: it gave the right change in 33 s, two minutes after the filing, and took 32 s when asked again. Waiting didn't help. After `analyze filed_share` by hand, it took 2.6 s.
- Also seen just after a filing: 71 s against the draft's 1.6 s, for the third filing of a year with 250,000 learners, and 13 s against 0.6 s, for a city's very first filing, of 60,000. That last one was quick again 70 s later. A city with the same 60,000 learners every year wasn't slow after its later filings.

**2. Two encodings of a Bengali or Malayalam letter make one learner into two.**

- Input: enroll "উৎপল দাস", born 1990-05-17, at School 1, with ৎ as U+09CE. Enroll the same name and date at School 2, with that letter in its older encoding, U+09A4 U+09CD U+200D. They attend School 1 on 2025-09-08, and School 2 on 2025-09-15.
- Right answer: 2025 has 1 learner, 1 transfer and 1 exit. README.md says that how a keyboard encodes a letter doesn't count, and this isn't among its limits.
- What it did: 2 learners, no transfer and 2 exits, with no warning. A search for the name finds only one of the enrollments. Malayalam's "രാമൻ" also became two learners, with ൻ as U+0D7B and as U+0D28 U+0D4D U+200D.

### For the owner to decide

I saw each of these. README.md or NOTES.md names them all, apart from the first and the last.

1. **One coordinator can file under another's name.** Omar replaced Rosa's token, by `POST /accounts/:id/token`, and filed with the new one. The filing says "Rosa Diaz" for good. Her old token stops working, but the accounts don't say who replaced it. Is that enough for an auditor?
2. **A test just outside a period gives no gain.** Level 2 on the Friday before the first class, 3 at the last class and 4 on the day after it made no gain. Schools that test at intake or after a course will report too few.
3. **An approved absence outlasts a return.** One was mistyped to end in 2032. The learner came back in October 2023 and then left, and still has no exit and isn't at risk.
4. **A filing under the wrong month can't be mended.** With January set by mistake, 2022 was filed as a calendar year. After going back to July, its amendment got `nothing_changed`, and 2023 was 18 months long.
5. **Any teacher who knows a name and a date of birth can read that learner's history,** with test levels from every school, by enrolling them. No route deletes that enrollment.
6. **A second register replaces the first without warning,** so if two teachers each send their half of a class, one half's hours are lost.
7. **A mistyped year makes a false return.** A register for 2014 gave 2024 one.
8. **"Li Na" and "Lina" with one date of birth become one learner,** and the reply to enrolling has no warning.
9. **An amendment's reason needn't be true.** A late class was filed as `new_limit`, with the limit unchanged.
10. **A revoked coordinator keeps any token that they made.** Omar still got in with Rosa's.
11. **Funders see counts of one,** with that learner's hours and exit at a named school. They don't see the filer's name, which is NOTES.md's open question.
12. **One learner with 1.5 million classes stops the city's report,** with 507. That's far past any honest record.
13. **SQL run by hand can add a share to an old filing.** The database only refuses to update or delete one. No route does this.

### What I tried

All of it went through the built program, on Postgres. The large cities' records were loaded by SQL.

- 2,500 random steps (registers, tests, absences, joins, splits, policies and filings), against a model of my own, written to NOTES.md's rules. Every draft, share, page of changes, refusal to file, year's dates and at-risk list agreed, over 229 filings.
- Eight coordinators filing each of 30 years at once through two copies, and then repeating with their keys. Each year had one filing, by whoever got the 201. Also enrollments, registers and tests sent at once, and a key reused for another request.
- Killing the server at three points in a filing of 60,000 learners, and revoking its token at two. Nothing was saved, and a retry after each restart saved it all.
- Fifteen reads as a stranger, a funder and a teacher, including another school's records.
- 37 pairs of names in many scripts, odd characters in names, bad bodies and cursors, the extremes of the limit, the year and an absence, and a time zone that's a day behind UTC.
- Reports, filings and at-risk lists for up to 250,000 learners.

I didn't try an upgrade from an older build.

## 2027-01-08, at 72d64ee

A second review of the same code, which looked where the one above didn't. It found one small bug, which neither loses data nor shows anyone what isn't theirs.

### Bug

**An invisible control character in a name makes one learner into two.**

- Input: enroll "Ana Lima", born 1990-05-17, at School 1. Enroll `"Ana Lima\u001a"` with the same date at School 2. That character ends some older systems' exports. They attend School 1 on 2025-09-08, and School 2 on 2025-09-15.
- Right answer: 2025 has 1 learner, 1 transfer and 1 exit, since README.md says that invisible characters don't count. That's what U+200B in the same place gives. Refusing the name with 400 would also do.
- What it did: 2 learners, no transfer and 2 exits, with no warning. School 1 could enroll both names too, without `already_enrolled`.
- Also seen: the same with `"Ana Lima\u007f"`, and with "Awa N’Diaye" and `"Awa N\u0092Diaye"`, which is that name from a Windows file that was read as Latin-1. Every control character counts in a name, apart from the white space and U+0000, which is refused. So do U+2800 and U+FFF9 to U+FFFB. A name of U+007F alone was enrolled, though it should get 400 for having nothing to compare.

### More on the two bugs above

- **Changes (1):** even with fresh statistics, an empty page slows as the city's other years grow. With four years of 60,000 learners and 20 million classes, the first year's took 14 s against its report's 4.6 s. With 1.5 million learners, of whom 60,000 attended in the year, it took 4.5 s against 0.6 s.
- **Encodings (2):** "แดง" also became two learners, with Thai แ as U+0E41 and as U+0E40 twice. So did "आशा", with आ as U+0906 and as U+0905 U+093E.

### For the owner to decide

I saw each of these, and none is in the list above. The first five follow from README.md or NOTES.md.

1. **A long summer closure is an exit for everyone.** A learner came on 2025-06-05 and next on 2025-09-08, and got an exit, a return, and no gain for going from level 2 to 3. A school's closure can't be recorded, except as an approved absence for each learner.
2. **Correcting a mistyped date of birth leaves the learner counted twice.** Both enrollments then had the same name and date, and the reply didn't say so. The transfer stayed an exit, and a third school got `several_matches`. No route lists such pairs for a coordinator to join.
3. **A learner's own teacher may get no warning.** After 20 weeks at School 1, a learner went to School 2 as well on the day of their last class. Only School 2's at-risk list had them.
4. **Two filed years can disagree about one silence.** 2024 was filed with a limit of 90, and 2025 with 120. A silence of 100 days across them is an exit in 2024, and no return in 2025.
5. **A mistyped level or length is taken as it is.** Levels of 2, 33 and 4 reported 31 levels gained. Two classes of 1,440 minutes gave one learner 48 hours in a day.
6. **A wrong `site_id` looks like nobody being at risk.** `/at-risk?site_id=` gave 200 and an empty list for a site that doesn't exist, and for one that isn't the teacher's. README.md says that teachers get 404 for other sites, which may only mean those in a path.
7. **Splitting a learner's only enrollment counts as a change.** They get a new id, so the changes list two learners, and an amendment with the same citywide figures is accepted.
8. **Kazakh "Қайрат" and "Кайрат" are two learners,** as й and и are, though Ґ is taken for Г, and Ł for L. Is that tail an accent?

### What I tried

All of it went through the built program, on Postgres 15. The large cities' records were loaded by SQL. Apart from what's above, it all held.

- Upgrades from four older builds (6a25c91, 219341d, 018c512 and a17c634), with two new copies starting at once beside the old one. Records, names, an old filing and idempotency keys carried over, and only the last of those builds would start again, as README.md says.
- A `pg_dump` and restore, and a pool of four connections.
- Cutting the database's connection during a report and during a filing, a client that gave up on a filing and retried, and a join and a new limit during an amendment.
- Revoking a token while its at-risk list waited for a turn, which then got 401.
- 200 teachers saving registers and tests at once through two copies, one key sent 16 times at once, approving and withdrawing an absence at once, and 600 reports at once from a funder. Also pages read from each copy in turn.
- The city's midnight, in a running server. The exit, the at-risk list and `in_the_future` all changed with the day.
- Every Unicode character in a name, and how each space, dash, control character and accented letter compares. Also null, empty and repeated fields in a register, and ids past 64 bits.
- An at-risk list of 240,000, a filing with 1.5 million enrollments, one learner with 500,000 classes, and 400 learners with 1,000 periods, tests and absences each.

I didn't try another version of Postgres, a pooler or a failover.
