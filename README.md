# Which Species Can Be Saved

An HTTP service that pools ecologists' sealed survival estimates, and finds which set of conservation actions secures the most species at each budget.

A manager creates a *study*, which lists the actions, their costs, the species, and the chance of survival that counts as secure. Each expert privately estimates each species that they know, with no help and under each action. Closing the study pools the estimates and tries every package of actions. Managers can then save *scenarios*, to plan around vetoes, promises and new costs without asking the experts again.

## Running it

    stet build
    tmp/main

It listens on http://127.0.0.1:8080 and saves its data in data/. Set `HOST`, `PORT` or `DATA` to change those, and `HOSTS` to the names that it's reached by.

**Set `JOIN_CODE` on any server that strangers can reach.** Without it anyone can join, take a name like a manager's, or fill the server's memory so that estimates are refused. With it, `POST /join` needs that exact `code`, and otherwise gets 403 `wrong_code`. The server won't start with one of under 16 bytes. Wrong guesses aren't slowed down, so make it random, as with `openssl rand -hex 16`. To change it, restart the server. Members never need it again, and accounts that were made before it was set still work.

In another shell, with no code set:

```sh
api=http://127.0.0.1:8080
field() { python3 -c "import json, sys; print(json.load(sys.stdin)['$1'])"; }
ann="Authorization: Bearer $(curl -s $api/join --json '{"name": "ann", "password": "a long password"}' | field token)"
eve="Authorization: Bearer $(curl -s $api/join --json '{"name": "eve", "password": "another long one"}' | field token)"

study=$api/studies/$(curl -s $api/studies -H "$ann" --json '{
  "title": "Desert", "secure_at": 70, "species": ["Bilby", "Quoll", "Skink", "Moth"],
  "actions": [{"name": "Fencing", "cost": 500}, {"name": "Baiting", "cost": 200}]}' | field id)
curl -X PUT $study/people/eve -H "$ann" --json '{"role": "expert"}'

curl -X PUT $study/estimates -H "$eve" --json '{"estimates": [
  {"species": "Bilby", "baseline": 20, "actions": {"Fencing": 80, "Baiting": 70}},
  {"species": "Quoll", "baseline": 50, "actions": {"Fencing": 90}, "others_no_effect": true},
  {"species": "Skink", "baseline": 10, "actions": {"Fencing": 40}}]}'

curl -X POST $study/close -H "$ann"
curl $study/results -H "$ann"
curl "$study/results/best?budget=300" -H "$ann"
```

Eve says that Baiting makes no difference to the Quoll, and skips it for the Skink.

The results are below. Each package is the best for any budget from its own cost until the next one is affordable.

```json
{"closed_at": "…", "experts": 1, "secure_at": 70,
 "packages": [{"cost": 0, "actions": [], "species_secured": 0},
              {"cost": 200, "actions": ["Baiting"], "species_secured": 1},
              {"cost": 500, "actions": ["Fencing"], "species_secured": 2}],
 "cannot_be_secured": [{"species": "Skink", "best_chance": 40.00, "actions_not_estimated": ["Baiting"]}],
 "not_estimated": ["Moth"]}
```

## Routes

| Route | Who | What it does |
|-|-|-|
| `POST /join`, `POST /login` | Anyone | Takes `name` and `password`, and returns a bearer `token`. Joining also takes the `code`, if one is set |
| `POST /logout` | A member | Ends that session |
| `POST /studies` | A member | Creates a study, of which they're the owner and first manager |
| `GET /studies?from=&limit=` | A member | Lists their studies. Pass a page's `next` as `from` |
| `GET /studies/:id` | Its people | Shows its actions, its species and whether it's closed |
| `DELETE /studies/:id` | Its owner | Deletes it, with its estimates, results and scenarios |
| `GET /studies/:id/people` | Its managers | Lists its people, and who has estimated |
| `PUT /studies/:id/people/:name` | Its managers | Adds a member, with `role` `"expert"` or `"manager"` |
| `DELETE /studies/:id/people/:name` | Its managers | Removes them, and any estimates of theirs |
| `PUT /studies/:id/estimates` | Its experts | Replaces **all** of their own estimates. An empty list withdraws them |
| `GET /studies/:id/estimates` | Its experts | Shows their own estimates |
| `POST /studies/:id/close` | Its managers | Closes it for good, and works out the results |
| `GET /studies/:id/results` | Its managers | Shows the best packages, and the species that none secures |
| `GET /studies/:id/results/best?budget=` | Its managers | Shows one budget's package, with each species' chance, the actions that most help and harm it, and any that nobody estimated for it |
| `GET /studies/:id/results/pooled` | Its managers | Shows the pooled figures, and how many experts are behind each |
| `POST /studies/:id/scenarios` | Its managers | Saves a scenario on a closed study, and returns its `id` |
| `GET /studies/:id/scenarios` | Its managers | Lists them, oldest first |
| `GET /studies/:id/scenarios/:scenario` | Its managers | Shows its `title`, its `terms` and the fields of `/results` |
| `GET /studies/:id/scenarios/:scenario/best?budget=` | Its managers | Shows one budget's package as `/results/best` does, and the species `gained` and `given_up` |
| `DELETE /studies/:id/scenarios/:scenario` | Its managers | Deletes it |
| `GET /healthz` | Anyone | Says that the server is up |

Chances are whole percentages, and costs are whole units of any one currency. To skip a species or an action, leave it out. A species that's estimated needs its `baseline`, the chance with no help.

To say that the actions which an entry leaves out make no difference, give it `"others_no_effect": true`. Each of them then gets that entry's `baseline` as its figure, just as if the expert had typed it, and the entry needn't have `actions` at all. To still skip an action there, send it as null. `GET /studies/:id/estimates` shows the figures written out, and never the field.

A refusal looks like `{"error": "closed", "message": "This study is closed."}`, with a `field` if one is at fault. A write to a study, or one that creates it, can be retried safely under an `idempotency-key` header. If the reply to `/join` is lost, log in.

A study can have 16 actions, 500 species and 100 people, and the largest closes in about 0.2 s, even if all its actions are free. A name can have 120 bytes and has to show something, a cost can be up to 10¹⁴, and a member can own 100 studies.

## Names

The names of species and actions match whatever their case, their spacing or any characters that don't show. A new study can't have two that match, and estimates and terms can use any name that matches. That has two limits:
- **A name's language isn't known,** so i, I, ı and İ are one letter. "Kızıl geyik" matches "KIZIL GEYİK", but "Kır" also matches "Kir", so a new study can't have both. Other accents count.
- **An older study can have names that now match,** such as "Fox bait" with one space and with two. There, a name that's spelled exactly as the study has it means that one, and any other that matches several gets 400 `ambiguous_name`. Such a study goes on counting both species. Its saved scenarios keep their terms, and its estimates stay where they were saved, even if an earlier server gave one to the wrong name. To count a species once, create the study again.

## How it pools

- A species' **baseline** is the mean over the experts who estimated it.
- An action's **improvement** is the mean of each expert's figure minus their own baseline, over those who gave a figure.
- A species' **chance** in a package is its baseline plus the largest gain among the package's actions, less the largest loss. A gain is an improvement above zero, and a loss is one below it. A plan names those two actions as `best_action`, which is null if none helps, and `harmed_by`, which is left out if none harms.
- It's **secure** if that chance is at least `secure_at`, compared in exact fractions.
- An action that **nobody estimated** for a species leaves its chance alone, though it may not be harmless. A plan warns of those in its package, in that species' `actions_not_estimated`, which is left out if there are none.
- A **tie** between packages with the same cost and count goes to the highest total of the estimated species' chances, as a plan shows them. So a free action is included if it raises that total. Studies that were closed, and scenarios that were saved, before chances broke ties keep their packages.

A study that was closed before harm was counted keeps its replies as they were, so its own plans don't warn of skips. It credits a species with the best of a package's actions alone, so there a useless action can hide a harmful one.

The pooling has two limits:
- **If some experts skip an action,** its improvement is still added to everyone's mean baseline, so the sum can be higher or lower than any expert's figure. With baselines of 60 and 0, and only the second expert saying 50 for an action, it's 30 + 50 = 80, which is secure at 70 though nobody gave more than 60. With 10 and 60, and only the second saying 90, it's 35 + 30 = 65, and the species is listed as one that can't be secured. The pooled reply shows how many experts are behind each figure.
- **There's no minimum panel,** and the mean of one estimate is that estimate. Managers see who has sent any, so on a very small panel they can work out who said what. A manager could also make any panel that small, by closing early or removing the others, or fill it with accounts of their own.

## Scenarios

A scenario has a `title` and any of these terms. A package that meets them all is *allowed*.

| Term | What it says |
|-|-|
| `secure_at` | Another level |
| `costs` | New costs, by action. The others keep theirs |
| `committed` | Actions that every package has |
| `ruled_out` | Actions that no package has |
| `not_together` | Up to 120 pairs of actions. No package has both of a pair |
| `must_secure` | Species that every package secures |

```sh
scenario=$study/scenarios/$(curl -s $study/scenarios -H "$ann" --json '{
  "title": "No poison", "ruled_out": ["Baiting"], "costs": {"Fencing": 300}}' | field id)
curl $scenario -H "$ann"
curl "$scenario/best?budget=300" -H "$ann"
```

Its replies use its own level and costs, and only allowed packages, so the first package needn't be free. `cannot_be_secured` has the estimated species that no allowed package secures, each with the highest chance that any gives it. A plan's `gained` and `given_up` compare it with the study's own plan for that budget. Here 300 buys Fencing in place of Baiting, so `gained` is `["Quoll"]`.

Terms that allow no package get 409 `impossible`. A budget that no allowed package fits gets 409 `over_budget`, with the cheapest one's cost in the message. A study holds 20 scenarios, which can't be edited. On the largest study, saving one takes 0.1 to 0.3 s, and reading one takes a few milliseconds.

A new scenario always counts harm, and breaks ties by chances. So on a study that was closed before either rule, even one with no terms can differ from the study's own results.

NOTES.md has the smaller rules.

## What's proved, and what's tested

A *sheet* is one expert's estimates for one study, as they're stored. The *old rule* is the one from before harm was counted.

Proved, for every request that doesn't crash or run out of time:
- **Names.** In accepted estimates and terms, a name goes to the study's name that's spelled exactly so, or else to the only one that matches it. That holds even in an older study whose names match each other.
- **Estimates.** An accepted sheet has each figure under the species and action that the expert named, and nothing for what they skipped. Estimates are never read back with `others_no_effect`.
- **Filling in.** An entry with `"others_no_effect": true` gets its own baseline for each action that it leaves out, and no other entry has anything filled in. A typed figure is never replaced, and a null stays a skip. Typing the figures out, if that's accepted too, makes the very same sheet.
- **Pooling.** A closed study's pooled figures are the means described above, with each sheet counted once. An expert who skips an action doesn't move its improvement, and an action that no expert thinks would help gets no gain.
- **Packages.** Each saved package's cost and count of species are right. Each species in the study's list counts once, and only when its chance in that package reaches the level. Every budget has a package, which fits it. No other that fits secures more species, or as many for less.
- **Ties.** In a study that this code closes, or a scenario that it saves, no allowed package with the same cost and count as a chosen one has a higher total of chances. So none of those is better for one species and no worse for any, going by the chances as they're shown.
- **Harm.** No study is closed under the old rule any more. Under the new one, a chance is the baseline plus the largest gain less the largest loss, and adding an action that doesn't help a species never raises its chance or makes it secure.
- **The results** show those packages, each costing more and securing more than the last. They list exactly the estimated species that no package secures, with each one's best chance and the actions that nobody estimated for it. Species that nobody estimated are listed apart.
- **A budget's plan** names its best package, and its cost is the sum for the actions that it names. Each species is in exactly one of its lists, and the right one. An estimated species is shown with its chance, rounded down, its `best_action` and any `harmed_by`, all by the rule that its study was closed under. Its `actions_not_estimated` has exactly the package's actions that nobody estimated for it, and is left out if there are none, or under the old rule. A scenario's plan always goes by the new rule.
- **The pooled reply** has each pooled figure, rounded down, and the number of experts behind it.
- **Who sees results.** The results, the plans and the pooled reply go only to a study's managers, only once it's closed, and are made from what was saved at its closing.
- **A scenario's terms** are kept as they were sent, in the study's spelling. Valid terms are called `impossible` exactly when they allow no package.
- **A scenario's packages** meet all of its terms, and have the right cost and count at its costs and level, with harm counted. Its summary lists exactly the estimated species that no allowed package secures, each with the highest chance that any gives it.
- **A scenario's plan** is `over_budget` exactly when no allowed package fits. Otherwise it fits, and no allowed package that fits secures more species, or as many for less. It lists each species that must be secured as secured. `gained` has the species that it secures and the study's own plan doesn't, and `given_up` has the reverse.
- **Who sees scenarios.** Only a closed study's managers save, list, read or delete them. Each one matches its own study's pooled figures. Saving or deleting one changes no other scenario, and nothing of any study.
- **Sealed estimates.** What's in a sheet affects nobody else's reply to a GET, except through a closed study's results and scenarios, which affect only its managers' replies. Those hold nothing of the figures but what's pooled: two panels of one size that pool to the same figures leave the same results, and scenarios are worked out from those. **But a manager can still learn an expert's exact figures** from the pooled ones, as when only that expert has estimated a species.
- **Changes.** Nobody can write another's estimates, though a manager deletes them by removing the expert before closing. Only managers change a study's people or close it, and its owner is never removed or replaced. Studies and scenarios are never edited. A closed study's estimates and results never change, except that its owner can delete it whole, with its scenarios. The rules in this item are also checked at every write.
- **Joining.** Nobody signs up with a password until their request has passed the check of the code. If the server has a code, that check accepts no other text.
- **Blank names.** No new study is stored with a title, action or species that has only blank characters.

Where the proofs stop:
- **Names that look alike.** The proofs take it on trust which names match. Names that only look alike, such as one with a Cyrillic а, are different names.
- **The method.** They show that the pooling is the one described above, and not that it's the right one. It can call a species secure though no expert's figure reaches the level.
- **Older data.** The reports are right only if the saved results match the sheets, the saved scenarios match the results, and no study has the very same name twice. It's proved that this code keeps those true, starting from no data. Nothing checks them of data that's already on disk.
- **Sealing** is proved of the GETs in src/privacy.stet, which today are all that read stored data. The proof doesn't cover who has sent estimates, writes' replies, timing, crashes or the log. The data files aren't encrypted, so whoever can read them can read every estimate.
- **Joining.** The proof doesn't cover the library's other ways to make an account, such as invitations and guests, which no route uses today.
- **The edges.** The proofs begin after a request's JSON is read, and end before the reply's is written. They trust the store, sign-in, and that each route passes on the real caller and inputs.

Only tested:
- That valid studies, estimates and terms are accepted, that a study or terms with two matching names aren't, that a sheet is stored and read back as it was sent, and which package is shown when two tie on their totals too.
- That `others_no_effect` is refused unless it's true or false, and that sending back the estimates which were read changes nothing.
- That the scenario which is saved is the one that the request worked out, that a retry saves it once, that the list is oldest first, that a manager who asks for its plan gets it, and the cost in an `over_budget` message.
- That names match whatever their case, their spacing or their blank characters, which is tried for every letter and every blank character. Also which characters count as blank, that the four forms of i are one letter, and that the refusal of a name which matches several is `ambiguous_name`.
- That studies which were saved before harm was counted still work, that the closed ones' replies are the same byte for byte, and that they take scenarios. Also that studies and scenarios which were saved before chances broke ties keep their packages and figures. test/upgrade.py checks those on data that three earlier builds wrote.
- That the code which is checked is the request's `code`, against `JOIN_CODE`. Also that a short one stops the server, and that the code isn't stored, logged or sent back.
- The reports as they're sent. Every figure is compared with exact fractions on the largest study and on a patchy one, in the built server. The reports are also compared with a slow model on generated studies. Scenarios' packages, plans and best chances are checked in both ways too, and so are ties.
- That writes' replies, like GETs', give away nothing of an expert's figures, before closing or after it, beyond the pooled ones that managers get. Also that one study's people are kept out of another's. The compiler checks that only two functions can grant access to stored estimates.
- That a wrong password is refused, and that a session is refused once it's logged out, even after a crash.
- That estimates which race with closing are either counted or refused, and that what was acknowledged survives a crash or a failing disk.

Checked at run time: the ranges of inputs, the quotas, and that no sum overflows.
