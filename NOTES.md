# Notes

## Rules that must always hold
1. Changing schools never counts as an exit. Only a silence as long as the coordinator's limit ends a period, and it does so whichever school the learner comes back to.
2. An exit is dated to the last class attended.
3. An approved absence pauses the count of silent days. It doesn't restart it, and an absence that isn't approved does nothing.
4. A gain needs two tests within one period of participation.
5. Each learner counts once in a year's citywide total.
6. Funders see no person's name, not even a filer's.
7. A teacher reaches only the learners of their own schools, and is never shown another school's enrollment.
8. Two names that differ only in case, accents, spaces, hyphens, apostrophes, full stops, invisible characters or how a letter is encoded are the same name, whenever each was saved. [README.md](README.md#how-names-are-compared) gives this rule's limits.
9. No saved enrollment moves to another learner unless a coordinator splits it, or joins its learner to another. After a join, all that either learner had belongs to one learner.
10. No request adds a class or a test from before its enrollment's birth, or moves a birth past one.
11. However reports, filings, changes and at-risk lists are worked out, they leave out no learner and no class.
12. A filing is saved with its shares and with who made it, and none of those ever changes, whatever happens to the records or the policy.
13. No day falls in two funding years, or between two, even when requests arrive at once.
14. A filing's shares add up to its figures, and the changes add up to exactly the draft's figures less the latest filing's, for the city and each site.
15. A filing is never put down to anyone but the caller whose request made it, even when requests arrive at once.
16. Each school that an at-risk learner attended on their last day is warned.

## Other rules
**Tokens**
- A write gets 401 if its token was revoked or replaced before it ran, even if the request had begun to arrive.

**Joining records**
- An enrollment is refused with 409 if its site already has that name and date of birth, or if several learners do. `is_namesake` then makes a new learner, whom a coordinator can join to another.
- A search with a blank `?name=` filters nothing, like any other blank filter.
- A learner who is in one register under two enrollments gets the longer of the two times, and not both.
- A learner's story has the dates of their approved absences from every site, and never the reasons.

**Dates and times**
- Attendance, tests and births can't be in the future, and no date can be before 1900. A class gives a learner 1 to 1,440 minutes.
- Each enrollment goes by its own date of birth, even if its learner's others have another.
- If a register has several enrollments that weren't born yet, the refusal names the lowest id.
- A class or a test that an older build saved before a birth can't be sent again, so that day's register is refused until it leaves the enrollment out. While such a record remains, so is any new date of birth that's after it, even one that's earlier than the old.

**Silence**
- Silent days are calendar days, including weekends and holidays. Neither the day of a class nor today is one. So with a limit of 90, a class on the 90th day after the last continues the period, and one on the 91st is a return.
- Enrolling or taking a test doesn't start a period or break a silence.
- An absence can be approved after the fact. Only a pending one can be withdrawn.
- An approved absence counts at every site, and covers all of its days even if the learner comes back early. One that begins after the limit was reached doesn't undo the exit.
- A new silence limit applies to the past too. Each report says which limit it used, and stories and the at-risk list always use the policy's.

**A year's figures**
- `learners` are those who attended a class in the year. A learner counts at each site that they attended, so the sites can add up to more than the city.
- An exit belongs to the year and site of the last class, so a year's exits can still rise after it ends.
- A return is the first class of any period but the learner's first, and belongs to that class's year and site.
- A transfer is a first class at a site, on a later day than the period's first. Taking on a second school counts, and going back to one within the same period doesn't.
- A gain is a test that beats the period's best earlier one, and belongs to the later test's year and site. The earlier test may be in another year. Of a day's tests, only the best counts.
- A placement test before the first class doesn't count toward a gain, since a period runs from its first class to its last. So record an intake test on a day when the learner also attends.
- A test after the last class of an open period counts once the learner attends again.
- If a day has several sites, a return or a tied test goes to the one with the lowest id, and an exit to the highest.
- Hours are the total minutes, rounded once to a hundredth of an hour.
- `open_periods` is one number for the whole report, beside `city` and `sites`.
- Funders see the names of schools, and small counts aren't hidden from them. So a report may show that a school had one learner.

**Filings**
- A new site, a different coordinator or a change in `open_periods` isn't enough for an amendment, which then gets `nothing_changed`.
- Nothing checks that a reason fits. An amendment takes in every change to the records, whichever reason it gives.
- A filing has the records as they were at one moment during its request. What's entered after that moment is a change, even if it was saved before the filing was.
- A filing lists the sites that there were then. A first filing has no `reason`, and an unfiled year's list of filings is empty.
- `filed_by` has the name as it was typed for the account. Funders do see ADMIN_TOKEN's "Administrator", since it's no person's name.
- A share lists the sites where its learner adds anything, by id, and someone who adds nothing has none. Someone with a gain in the year and no class has one, in which `learners` is 0.
- A change shows the enrollments that its learner has now, and all that they had at the filing, even if they had no share in it.
- Each page of changes is worked out when it's asked for, against the filing that's then the latest. So the pages only add up if nothing changed while they were read.

**Close to dropping out**
- The list has the fewest days left first. Someone who has never attended isn't on it.
- If a learner has several enrollments at the site that's shown, the list shows the first.
- Someone who passed the warning before an approved absence began stays listed during it, at the end, with `is_paused`.
