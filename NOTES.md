# Notes

## Open questions about the spec
None.

## Rules that must always hold
1. My improvement is measured against my own estimate for doing nothing, and never against someone else's.
2. What I skip is never treated as zero.
3. A species counts once in a package, however many actions help it. Gains don't add up, and nor do losses.
4. No package costs more than its budget.
5. No package within the budget secures more species than the one that we're shown.
6. Nobody else can read or rewrite my estimates. Managers see only pooled figures, and only after closing, though on a small panel those can give mine away.
7. Once a study is closed, its estimates and results never change, even when the rules for working them out do. Nor do a saved scenario's packages or figures. A study's owner can only delete it whole.
8. Adding an action that doesn't help a species never raises its chance, except in a study that was closed before harm was counted.
9. While a join code is set, nobody gets an account without it. The code is never stored, logged or sent back.
10. Every package that a scenario shows meets all of its terms.
11. A scenario's plan fits the budget at the scenario's costs, and no allowed package that fits secures more species, or as many for less.
12. A scenario never changes its study's results or another scenario, and reveals nothing of the estimates but what's pooled.
13. Using `others_no_effect` gives the same results as typing out the figures that it fills in.
14. A figure that I typed is never replaced by one that's filled in.
15. No allowed package with the same cost and count has a higher total of chances than the one that's chosen, except in results and scenarios that were saved before chances broke ties.
16. A figure or a term only ever goes to the species or action that I named.

## Other rules
- Each study sets its own level, `secure_at`, before anyone estimates. A species is secure when its chance is at least that.
- Improvements are added to the mean baseline of everyone who estimated the species, including those who skipped the action.
- A species' chance in a package is its baseline, plus the largest gain among the package's actions, less the largest loss. A gain is a pooled improvement above zero, and a loss is one below zero. An action that nobody estimated for the species is neither. The sum is exact until it's shown.
- A plan's `best_action` is the action with that gain, or null if none helps. Its `harmed_by` is the action with that loss, and is left out if none harms. Among equals, each is the first-listed.
- In a plan, an estimated species' `actions_not_estimated` has the package's actions that nobody estimated for it, in the study's order, and is left out if there are none. It changes no result. Every scenario's plans have it, and every study's, unless the study was closed before harm was counted.
- A study that was closed before harm was counted keeps the rule that it was closed under. A species' chance there is its baseline plus the largest improvement among the package's actions, even if that's zero or less. That action is its `best_action`, and it has no `harmed_by`.
- There's no minimum panel, since managers are trusted, and some species are known to only one ecologist.
- Of packages that secure equally many species, the cheapest is shown. If they cost the same too, it's the one with the highest total of its estimated species' chances, as a plan shows them. If that's equal too, it's the one that does without the last-listed action in which they differ. So a free action is only included if it raises the count or the total, or a scenario's terms need it.
- A study that was closed, or a scenario that was saved, before chances broke ties keeps its packages. A new scenario on such a study breaks ties by chances.
- A package's cost is the sum of its actions' costs, and any actions can be combined, unless a scenario's terms say otherwise.
- A species that's secure with no help counts in a package like any other. One that nobody estimated is never counted, and is never listed as one that can't be secured.
- Figures are shown rounded down to two places, so a chance is shown as reaching the level only if it does. A chance below 0 or over 100 is shown as 0 or 100.
- A null for an action is a skip, even in an entry with `"others_no_effect": true`. An action that's left out is a skip too, except in such an entry, where it gets the entry's baseline as the expert's own figure.
- `others_no_effect` is true, false or left out. Anything else is refused, even null.
- Names of species and actions can't repeat in a study or in an expert's estimates. They match whatever their case, and whatever blank characters they have, except as the gap between two words. Any run of spaces, tabs, line breaks or blank braille cells is one gap, and every other blank character is ignored. The letters i, I, ı and İ are one letter. Other differences count, such as another accent or a curly apostrophe. None of this applies to members' names.
- A saved study can have several names that match, if the rules told them apart when it was created. In estimates and in every term, a name that's spelled exactly as the study has it means that one, and naming two of them isn't a repeat. Any other name that matches several gets 400 `ambiguous_name`.
- A new study's title, actions and species are refused as blank if they have only spaces, control characters and invisible characters, such as a zero-width space or a blank braille cell. A saved study that has such a name still works.
- A study can't be edited. To correct one, delete it and create another.
- A study can't be closed until an expert has sent estimates. It needn't wait for all of them.
- A person has one role in a study, so its managers can't estimate, and its experts don't see the results. The owner can't be removed.
- Experts can't be added or removed after closing, but managers can.
- A manager can add any member without their consent, and only a manager can remove them. The study shows its owner's name.
- To anyone who isn't in a study, it's a 404.
- A scenario always counts harm, even if its study was closed before harm was counted. Its `gained` and `given_up` compare it with the study's own plan as that's shown, at the study's level and costs and under the study's rule.
- A committed action's cost and harm count in every package of its scenario. A species that nobody estimated is never secured, so a scenario that must secure one is `impossible`.
- A scenario's `terms` are shown in the order that their names were sent. An empty list or object is shown as it was sent, and a null term counts as not sent.
- A pair can be in `not_together` more than once, in either order, and each counts toward the 120. An action that's both committed and ruled out is `impossible`, and isn't a repeat.
- A scenario belongs to its study, so any of its managers can read or delete it, and it outlasts its author's seat. It can't be edited, and two can have the same title.
- A study holds 20 scenarios at a time. Bad or impossible terms are refused as such even when it's full.
- If `JOIN_CODE` is set, joining needs a `code` that's exactly equal to it. Any other attempt gets 403 `wrong_code`, whether or not the name is taken. Logging in never needs it. If it's set to fewer than 16 bytes, even none, the server doesn't start.
- An account that was made before a join code was set goes on working.
- A member's name can't contain @, since nothing would confirm an email address. Accounts can't be deleted, and a password can't be changed or reset.
- A session lasts 30 days, and a member has at most 20. Another login ends the one that was least recently used.
- Estimates that are withdrawn or deleted can stay in the server's files for a day.
- Logging in with an unknown name gets the same refusal as a wrong password.
