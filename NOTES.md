# Notes

## Open questions about the spec
- **Does a placement test before the first class count toward a gain?** Here it doesn't. A period runs from its first class to its last, and a test isn't a class. So record an intake test on a day when the learner also attends.
- **Should a new silence limit change past years?** Here it does: one policy applies to all of history, and each report says which limit it used. Late registers, approvals and joins change past years too, so keep a copy of any report that's been sent.
- **Is a long silence an exit if the learner comes back at another school?** Here it is, and they count as a return. The silence ends the period, and the school makes no difference either way.
- **Who approves an absence?** Here only a coordinator does, and may do so after the fact.
- **Should small counts be hidden from funders?** Here they aren't, so a report may show that a school had one learner. Funders see the names of schools, and of no person.

## Rules that must always hold
1. Changing schools never counts as an exit. Only a silence as long as the coordinator's limit ends a period.
2. An exit is dated to the last class attended.
3. An approved absence pauses the count of silent days. It doesn't restart it, and an absence that isn't approved does nothing.
4. A gain needs two tests within one period of participation.
5. Each learner counts once in a year's citywide total.
6. Funders see no names.
7. A teacher reaches only the learners of their own schools.
