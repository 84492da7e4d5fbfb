# Reviews

## 2027-01-08, at dac9205

Two small bugs. Neither loses data or shows anyone what isn't theirs.

### Bugs

**1. A page of changes can take 40 times as long as a report.**

- Input: a city of 40 schools, with 60,000 new learners in each year from 2020 to 2025, and four classes each. The years up to 2024 have 11 filings between them, and Postgres's statistics are then up to date (I ran ANALYZE). File 2025, enter one late class, and ask for `GET /reports/2025/changes`.
- Right answer: the one change, in a few seconds. README.md says that a page with few changes comes close to taking as long as a report, and the draft took 0.8 s.
- What it did: it gave the right change in 33 s, two minutes after the filing, and took 32 s when asked again. Waiting didn't help. After `analyze filed_share` by hand, it took 2.6 s.
- Also seen just after a filing: 71 s against the draft's 1.6 s, for the third filing of a year with 250,000 learners, and 13 s against 0.6 s, for a city's very first filing, of 60,000. That last one was quick again 70 s later. A city with the same 60,000 learners every year wasn't slow after its later filings.

**2. Two encodings of a Bengali or Malayalam letter make one learner into two.**

- Input: enroll "উৎপল দাস", born 1990-05-17, at School 1, with ৎ as U+09CE. Enroll the same name and date at School 2, with that letter in its older encoding, U+09A4 U+09CD U+200D. They attend School 1 on 2025-09-08, and School 2 on 2025-09-15.
- Right answer: 2025 has 1 learner, 1 transfer and 1 exit. README.md says that how a keyboard encodes a letter doesn't count, and this isn't among its limits.
- What it did: 2 learners, no transfer and 2 exits, with no warning. A search for the name finds only one of the enrollments. Malayalam's "രാമൻ" also became two learners, with ൻ as U+0D7B and as U+0D28 U+0D4D U+200D.

### For the owner to decide

I saw each of these. README.md or NOTES.md names them all, apart from the first and the last.

1. **One coordinator can file under another's name.** Omar replaced Rosa's token, by `POST /accounts/:id/token`, and filed with the new one. The filing says "Rosa Diaz" for good. Her old token stops working, but the accounts don't say who replaced it. Is that enough for an auditor?
2. **A test just outside a period gives no gain.** Level 2 on the Friday before the first class, 3 at the last class and 4 on the day after it made no gain. Schools that test at intake or after a course will report too few.
3. **An approved absence outlasts a return.** One was mistyped to end in 2032. The learner came back in October 2023 and then left, and still has no exit and isn't at risk.
4. **A filing under the wrong month can't be mended.** With January set by mistake, 2022 was filed as a calendar year. After going back to July, its amendment got `nothing_changed`, and 2023 was 18 months long.
5. **Any teacher who knows a name and a date of birth can read that learner's history,** with test levels from every school, by enrolling them. No route deletes that enrollment.
6. **A second register replaces the first without warning,** so if two teachers each send their half of a class, one half's hours are lost.
7. **A mistyped year makes a false return.** A register for 2014 gave 2024 one.
8. **"Li Na" and "Lina" with one date of birth become one learner,** and the reply to enrolling has no warning.
9. **An amendment's reason needn't be true.** A late class was filed as `new_limit`, with the limit unchanged.
10. **A revoked coordinator keeps any token that they made.** Omar still got in with Rosa's.
11. **Funders see counts of one,** with that learner's hours and exit at a named school. They don't see the filer's name, which is NOTES.md's open question.
12. **One learner with 1.5 million classes stops the city's report,** with 507. That's far past any honest record.
13. **SQL run by hand can add a share to an old filing.** The database only refuses to update or delete one. No route does this.

### What I tried

All of it went through the built program, on Postgres. The large cities' records were loaded by SQL.

- 2,500 random steps (registers, tests, absences, joins, splits, policies and filings), against a model of my own, written to NOTES.md's rules. Every draft, share, page of changes, refusal to file, year's dates and at-risk list agreed, over 229 filings.
- Eight coordinators filing each of 30 years at once through two copies, and then repeating with their keys. Each year had one filing, by whoever got the 201. Also enrollments, registers and tests sent at once, and a key reused for another request.
- Killing the server at three points in a filing of 60,000 learners, and revoking its token at two. Nothing was saved, and a retry after each restart saved it all.
- Fifteen reads as a stranger, a funder and a teacher, including another school's records.
- 37 pairs of names in many scripts, odd characters in names, bad bodies and cursors, the extremes of the limit, the year and an absence, and a time zone that's a day behind UTC.
- Reports, filings and at-risk lists for up to 250,000 learners.

I didn't try an upgrade from an older build.
