# Notes

## Open questions about the spec
- **Is и, a control character and then a combining breve the letter й?** It used to compare as и. The ticket "Five faults" says both that no control character counts and that names which compared alike still do, which can't both hold for it. So it's taken for й, as it is without the control character.

## Rules that must always hold
1. Changing schools never counts as an exit. Only a silence as long as the coordinator's limit ends a period.
2. An exit is dated to the last class attended.
3. An approved absence pauses the count of silent days. It doesn't restart it, and an absence that isn't approved does nothing.
4. A gain needs two tests within one period of participation.
5. Each learner counts once in a year's citywide total.
6. Funders see no names, not even a filer's. They get a coordinator's `filed_by` with its `account_id`, and a `name` of null.
7. A teacher reaches only the learners of their own schools.
8. Two names that differ only in case, accents, spaces, hyphens, apostrophes, full stops, invisible characters or how a letter is encoded are the same name, whenever each was saved. [README.md](README.md#how-names-are-compared) gives this rule's limits, such as that й isn't и.
9. No saved enrollment moves to another learner unless a coordinator splits it, or joins its learner to another. So neither a correction nor an upgrade moves one.
10. After a join, all that either learner had belongs to one learner, and nobody else's enrollment has moved.
11. No request adds a class or a test from before its enrollment's birth, or moves a birth past one.
12. However reports, filings, changes and at-risk lists are worked out, they leave out no learner and no class.
13. A filing and its shares never change, whatever happens to the records or the policy.
14. No day falls in two funding years, or between two, even when requests arrive at once.
15. A filing's shares add up to its figures, and the changes add up to exactly the draft's figures less the latest filing's, for the city and each site.
16. A filing is never put down to anyone but the caller whose request made it, even when requests arrive at once.
17. Who made a filing is saved with it, and never changes.
18. Each school that an at-risk learner attended on their last day is warned, and no teacher is shown another school's enrollment.

## Other rules
**Tokens**
- A write gets 401 if its token was revoked or replaced before it ran, even if the request had begun to arrive.

**Joining records**
- An enrollment joins the learner who has the same name and date of birth at another site. README.md says how names are compared.
- It's refused with 409 if that site already has the name and date, or if several learners do. `is_namesake` then makes a new learner, whom a coordinator can join to another.
- A search with a blank `?name=` filters nothing, like any other blank filter.
- Correcting a name or a date of birth doesn't join or split anything.
- A learner who is in one register under two enrollments gets the longer of the two times, and not both.
- A teacher who enrolls a learner sees their periods, tests and the dates of approved absences from every site. They don't see other sites' enrollments, or the reasons for absences there.

**Dates of birth**
- Each enrollment goes by its own date of birth, even if its learner's others have another.
- If a register has several enrollments that weren't born yet, the refusal names the lowest id.
- A class or a test that an older build saved before a birth can't be sent again, so that day's register is refused until it leaves the enrollment out. While such a record remains, so is any new date of birth that's after it, even one that's earlier than the old.

**Silence**
- Silent days are calendar days, including weekends and holidays. Neither the day of a class nor today is one. So with a limit of 90, a class on the 90th day after the last continues the period, and one on the 91st is a return.
- Enrolling or taking a test doesn't start a period or break a silence.
- A long silence is an exit even if the learner comes back at another school, and they count as a return. The school makes no difference either way.
- Only a coordinator approves an absence, and may do so after the fact.
- An approved absence counts at every site, and covers all of its days even if the learner comes back early. One that begins after the limit was reached doesn't undo the exit.
- Only a pending absence can be withdrawn. A coordinator can make one pending again.
- Attendance, tests and births can't be in the future, and no date can be before 1900. A class gives a learner 1 to 1,440 minutes.

**A year's figures**
- `learners` are those who attended a class in the year. A learner counts at each site that they attended, so the sites can add up to more than the city.
- An exit belongs to the year and site of the last class, so a year's exits can still rise after it ends.
- A return is the first class of any period but the learner's first, and belongs to that class's year and site.
- A transfer is a first class at a site, on a later day than the period's first. Taking on a second school counts, and going back to one within the same period doesn't.
- A gain is a test that beats the period's best earlier one, and belongs to the later test's year and site. The earlier test may be in another year. Of a day's tests, only the best counts.
- A placement test before the first class doesn't count toward a gain, since a period runs from its first class to its last. So record an intake test on a day when the learner also attends.
- A test after the last class of an open period counts once the learner attends again.
- If a day has several sites, a return or a tied test goes to the one with the lowest id, and an exit to the highest.
- Hours are the total minutes, rounded once to a hundredth of an hour.
- `open_periods` counts the learners whose latest class of all is in the year, and who haven't exited. It's one number for the whole report, beside `city` and `sites`.
- A new silence limit changes every unfiled year, and each report says which limit it used. Late registers, approvals and joins change unfiled years and drafts, so file a report before sending it.
- Small counts aren't hidden from funders, so a report may show that a school had one learner. Funders see the names of schools, and of no person.

**Filings**
- A year can be filed from the day after its last. Filing again needs a reason, and a limit or a share that differs from the latest filing's. So a new site, or a change in `open_periods` alone, is `nothing_changed`.
- A filed year keeps its dates for good. It keeps its latest filing's limit, except that an amendment for `new_limit` takes the policy's. Stories and the at-risk list always use the policy's.
- An unfiled year begins the day after a filed one before it ends, and ends the day before a filed one after it begins. Otherwise it follows the policy's month.
- Nothing checks that a reason fits. An amendment takes in every change to the records, whichever reason it gives.
- A filing has the records as they were at one moment during its request. What's entered after that moment is a change, even if it was saved before the filing was.
- A filing lists the sites that there were then. A first filing has no `reason`, and an unfiled year's list of filings is empty.
- A filing's `filed_by` has its coordinator's `account_id`, and the name as it was typed for that account. ADMIN_TOKEN's has null and "Administrator", which funders see too, since it's no person's name.
- A draft, an unfiled year's report and a filing from before filers were recorded have no `filed_by`. A different coordinator isn't a change, so it doesn't lift `nothing_changed`.
- Someone with a gain in the year and no class has a share, in which `learners` is 0.
- A change shows all of the enrollments that its learner had at the filing, even if they had no share in it.
- Each page of changes is worked out when it's asked for, against the filing that's then the latest. So the pages only add up if nothing changed while they were read.

**Close to dropping out**
- A learner is listed once in each list that covers a site that they attended on the day of their last class, with the fewest days left first. Someone who has never attended isn't listed.
- A list that covers several such sites shows their enrollment at the one with the highest id. If they have several there, it shows the first.
- Someone who passed the warning before an approved absence began stays listed during it, at the end, with `is_paused`.
