# Notes

## Rules that must always hold
1. My improvement is measured against my own estimate for doing nothing, and never against someone else's.
2. What I skip is never treated as zero.
3. A figure or a term only ever goes to the species or action that I named.
4. Using `others_no_effect` gives the same results as typing out the figures that it fills in, and never replaces a figure that I typed.
5. A species counts once in a package, however many actions help it. Gains don't add up, and nor do losses.
6. Adding an action that doesn't help a species never raises its chance, except in a study that was closed before harm was counted.
7. Every package that a scenario shows meets all of its terms.
8. The package that we're shown for a budget fits it, and no other that fits secures more species, or as many for less. None with the same cost and count has a higher total of chances, unless ours was saved before chances broke ties. In a scenario, this is at its own costs and level, among the packages that it allows.
9. Nobody else can read or rewrite my estimates. Managers' results and scenarios reveal only pooled figures, and only after closing, though on a small panel those can give mine away.
10. A closed study's estimates and results never change, and nor do a saved scenario's packages or figures, even when another scenario is saved or the rules for working them out change. A study's owner can only delete it whole.
11. While a join code is set, nobody gets an account without it. The code is never stored, logged or sent back.

## Other rules

### Accounts
- A join without the right code is refused in the same way whether or not the name is taken. An empty `JOIN_CODE` counts as too short, and not as unset.
- A member's name can't contain @, since nothing would confirm an email address. Accounts can't be deleted, and a password can't be changed or reset.
- A session lasts 30 days, and a member has at most 20. Another login ends the one that was least recently used.
- Logging in with an unknown name gets the same refusal as a wrong password.

### Studies and their people
- A study has at least one action and one species.
- To anyone who isn't in a study, it's a 404.
- A person has one role in a study, so its managers can't estimate.
- A manager can add any member without their consent, and only a manager can remove them. The study shows its owner's name.
- A manager other than the owner can remove themself. An expert who is removed and added again has no estimates.
- A study can't be closed until an expert has sent estimates. It needn't wait for all of them.
- Experts can't be added or removed after closing, but managers can.
- Estimates that are withdrawn or deleted can stay in the server's files for a day.

### Names of species and actions
- A name can't repeat in an expert's estimates, or within one list, one pair or the costs of a scenario's terms.
- Any run of spaces, tabs, line breaks or blank braille cells is one gap between two words, and every other blank character is ignored. Other differences count, such as a curly apostrophe.
- A name or a title is refused as blank if it has only spaces, control characters and invisible characters, such as a zero-width space or a blank braille cell.

### Estimates
- `others_no_effect` is true, false or left out. Anything else is refused, even null.
- An entry needs its `baseline`, but needn't have `actions`.

### Results
- A package's cost is the sum of its actions' costs, and any actions can be combined, unless a scenario's terms say otherwise.
- A species that's secure with no help counts in a package like any other. One that nobody estimated is never counted.
- Figures are shown rounded down to two places, so a chance is shown as reaching the level only if it does. A chance below 0 or over 100 is shown as 0 or 100.
- Of packages that tie on their totals of chances too, the one that's shown does without the last-listed action in which they differ. So a free action is only included if it raises the count or the total, or a scenario's terms need it.
- Among equal gains or equal losses, `best_action` or `harmed_by` is the first-listed. `actions_not_estimated` is in the study's order.

### Scenarios
- A committed action's cost and harm count in every package.
- Terms are `impossible` if they must secure a species that nobody estimated. They're also `impossible`, and not a repeat, if an action is both committed and ruled out.
- A pair can be in `not_together` more than once, in either order, and each counts toward the 120.
- `terms` are shown in the order that their names were sent. An empty list or object is shown as it was sent, and a null term counts as not sent.
- `gained` and `given_up` compare with the study's own plan as that's shown, at the study's level and costs and under the study's rule.
- A scenario belongs to its study, so it outlasts its author's seat. Two can have the same title.
- Bad or impossible terms are refused as such even when the study already holds 20 scenarios.
