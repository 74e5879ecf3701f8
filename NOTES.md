# Notes

## Open questions about the spec
1. **What counts as secure?** The spec gives no level. Each study sets its own, `secure_at`, before anyone estimates, and a species is secure when its pooled chance is at least that.
2. **What are pooled improvements added to?** To the mean estimate for doing nothing, over everyone who estimated the species. If some of them skipped the action, the sum can be higher or lower than any one expert's figure. With baselines of 60 and 0, and only the second expert saying 50 for an action, it's 30 + 50 = 80, which is secure at 70 though nobody gave more than 60. With 10 and 60, and only the second saying 90, it's 35 + 30 = 65, and the species is listed as one that can't be secured. Only the pooled reply shows how many experts are behind a figure. The alternative is to add an action's improvement to the mean baseline of just those who estimated it, which gives 50 and 90.
3. **What if an action harms a species?** The spec credits a species with the best of a package's actions, and that's followed to the letter. If even the best one takes a species below the level, the package loses it, though it was secure with no help. But one harmless action in the same package hides the harm of another, so a package can include a cheap action for that reason alone. If burning takes a species from 90 to 5, and a sign that costs 1 leaves it at 90, burning with the sign is shown as securing it at 90. The alternative is not to count a species that one of the package's actions would take below the level.
4. **How sealed is an estimate after closing?** It's never shown with a name. But the mean of one estimate is that estimate, and managers see who has sent any, so on a very small panel they can work out who said what. A manager could also make any panel that small, by closing as soon as one expert has sent estimates or by removing the others, or fill it with accounts of their own, whose figures they know. No minimum is set, since that would drop the rare species that only one ecologist knows. The alternatives are a minimum, which needs question 5's closed membership to work, or showing only the packages and the species' names, with no figures.
5. **Should anyone be able to join?** The spec doesn't say, and today anyone who can reach the server can. So a stranger can add an expert to a study, which the expert can't leave, under a name that looks like a real manager's, such as one with a Cyrillic letter. A stranger can also fill the server's memory, and then everyone's estimates are refused with 507. An account's studies can take about 8 MB, one address can make 600 accounts an hour, and there's no operator's route to remove them. The alternative is that members are invited.

## Rules that must always hold
1. My improvement is measured against my own estimate for doing nothing, and never against someone else's.
2. What I skip is never treated as zero.
3. A species counts once in a package, with its best action, however many actions help it.
4. No package costs more than its budget.
5. No package within the budget secures more species than the one that we're shown.
6. Nobody else can read or rewrite my estimates. Managers see only pooled figures, and only after closing, though those can give mine away (question 4).
7. Once a study is closed, its estimates and results never change. Its owner can only delete it whole.

## Other rules
- Of packages that secure equally many species, the cheapest is shown. If they cost the same too, it's the one that does without the last-listed action in which they differ. So a free action is only included if it helps.
- If several of a package's actions are equally good for a species, the first-listed is shown as its best.
- A package's cost is the sum of its actions' costs, and any actions can be combined.
- A species that's secure with no help counts in a package like any other. One that nobody estimated is never counted, and is never listed as one that can't be secured.
- Figures are shown rounded down to two places, so a chance is shown as reaching the level only if it does. A chance below 0 or over 100 is shown as 0 or 100.
- A null for an action is a skip.
- Names of species and actions can't repeat in a study or in an expert's estimates. They match whatever their case, the kind or number of spaces around and between their words, and any invisible characters. Other differences count, such as an accent or a curly apostrophe.
- A study can't be edited. To correct one, delete it and create another.
- A study can't be closed until an expert has sent estimates. It needn't wait for all of them.
- A person has one role in a study, so its managers can't estimate, and its experts don't see the results. The owner can't be removed.
- Experts can't be added or removed after closing, but managers can.
- A manager can add any member without their consent, and only a manager can remove them. The study shows its owner's name.
- To anyone who isn't in a study, it's a 404.
- A member's name can't contain @, since nothing would confirm an email address. Accounts can't be deleted, and a password can't be changed or reset.
- A session lasts 30 days, and a member has at most 20. Another login ends the one that was least recently used.
- Estimates that are withdrawn or deleted can stay in the server's files for a day.
- Logging in with an unknown name gets the same refusal as a wrong password.
