# Which Species Can Be Saved

A wildlife agency can afford only a few of the conservation actions that are proposed to it. This HTTP service helps it choose. It pools ecologists' sealed estimates of survival, and finds the set of actions that secures the most species at each budget.

- A **study** lists the actions, their costs, the species, and the **level** of chance at which a species counts as secure. Its **managers** run it, and its **experts** estimate.
- A **package** is a set of actions. A **plan** is the best package for one budget, with what it does for each species.
- A **scenario** plans again under vetoes, promises or new costs, without asking the experts again.

## Run a study

Build the server and start it. It listens on http://127.0.0.1:8080, and saves its data in data/.

    stet build
    tmp/main

Run the rest in another shell, which needs curl and Python. First, Ann and Eve join. Ann creates a study, and adds Eve as its expert.

```sh
api=http://127.0.0.1:8080
field() { python3 -c "import json, sys; print(json.load(sys.stdin)['$1'])"; }
ann="Authorization: Bearer $(curl -s $api/join --json '{"name": "ann", "password": "a long password"}' | field token)"
eve="Authorization: Bearer $(curl -s $api/join --json '{"name": "eve", "password": "another long one"}' | field token)"

study=$api/studies/$(curl -s $api/studies -H "$ann" --json '{
  "title": "Desert", "secure_at": 70, "species": ["Bilby", "Quoll", "Skink", "Moth"],
  "actions": [{"name": "Fencing", "cost": 500}, {"name": "Baiting", "cost": 200}]}' | field id)
curl -s -X PUT $study/people/eve -H "$ann" --json '{"role": "expert"}'
```

For each species that she knows, Eve gives its `baseline`, which is its chance with no help, and its chance under each action. She skips the Moth, and skips Baiting for the Skink. She says that Baiting makes no difference to the Quoll.

```sh
curl -s -X PUT $study/estimates -H "$eve" --json '{"estimates": [
  {"species": "Bilby", "baseline": 20, "actions": {"Fencing": 80, "Baiting": 70}},
  {"species": "Quoll", "baseline": 50, "actions": {"Fencing": 90}, "others_no_effect": true},
  {"species": "Skink", "baseline": 10, "actions": {"Fencing": 40}}]}'
```

Ann closes the study, which pools the estimates and tries every package. Each package in the results is the best from its own cost until the next one is affordable.

```sh
curl -s -X POST $study/close -H "$ann"
curl -s $study/results -H "$ann"
```
```json
{"closed_at": "…", "experts": 1, "secure_at": 70,
 "packages": [{"cost": 0, "actions": [], "species_secured": 0},
              {"cost": 200, "actions": ["Baiting"], "species_secured": 1},
              {"cost": 500, "actions": ["Fencing"], "species_secured": 2}],
 "cannot_be_secured": [{"species": "Skink", "best_chance": 40.00, "actions_not_estimated": ["Baiting"]}],
 "not_estimated": ["Moth"]}
```

She has 300 to spend, so she asks for that plan.

```sh
curl -s "$study/results/best?budget=300" -H "$ann"
```
```json
{"cost": 200, "actions": ["Baiting"],
 "secured": [{"species": "Bilby", "best_action": "Baiting", "chance": 70.00}],
 "not_secured": [{"species": "Quoll", "best_action": null, "chance": 50.00},
                 {"species": "Skink", "best_action": null, "chance": 10.00, "actions_not_estimated": ["Baiting"]}],
 "not_estimated": ["Moth"]}
```

Then poison is vetoed, and a cheaper fence is offered. In that scenario, the same budget also secures the Quoll.

```sh
scenario=$study/scenarios/$(curl -s $study/scenarios -H "$ann" --json '{
  "title": "No poison", "ruled_out": ["Baiting"], "costs": {"Fencing": 300}}' | field id)
curl -s "$scenario/best?budget=300" -H "$ann"
```
```json
{"cost": 300, "actions": ["Fencing"],
 "secured": [{"species": "Bilby", "best_action": "Fencing", "chance": 80.00},
             {"species": "Quoll", "best_action": "Fencing", "chance": 90.00}],
 "not_secured": [{"species": "Skink", "best_action": "Fencing", "chance": 40.00}],
 "not_estimated": ["Moth"], "gained": ["Quoll"], "given_up": []}
```

## How the results are worked out

A species' pooled baseline is the mean over the experts who estimated it. An action's **improvement** is the mean of each expert's figure minus their own baseline, over those who gave a figure. It's a gain if it's above zero, and a loss if it's below.

A species' chance in a package is its baseline, plus the largest gain among the package's actions, less the largest loss. It's secure if that reaches the level, compared in exact fractions. A plan names those two actions as `best_action`, which is null if none helps, and `harmed_by`, which is left out if none harms.

The best package secures the most species within the budget, for the least cost. A tie goes to the highest total of the estimated species' chances, as a plan shows them.

Know these limits of the method before you spend money on its answers:
- **Skips can decide what's secure,** because an improvement is added to everyone's mean baseline. With baselines of 60 and 0, and only the second expert saying 50 for an action, the chance is 30 + 50 = 80, though nobody gave more than 60. With 10 and 60, and only the second saying 90, it's 35 + 30 = 65, which misses a level of 70. The pooled reply shows how many experts are behind each figure.
- **An action that nobody estimated** for a species leaves its chance alone, though it may not be harmless. A plan lists such actions in that species' `actions_not_estimated`, which is left out if there are none.
- **Harm can be understated.** Two harms count as one, and a gain can outweigh an action that alone takes a species to 0. A tie can also go to a package that takes a species to 0, if other species gain more.
- **There's no minimum panel.** Managers see who has sent estimates, so on a very small panel they can work out who said what. A manager could also make any panel that small, by closing early or removing the others, or fill it with accounts of their own.

## The API

| Route | Who | What it does |
|-|-|-|
| `POST /join`, `POST /login` | Anyone | Takes `name` and `password`, and returns a bearer `token` |
| `POST /logout` | A member | Ends that session |
| `POST /studies` | A member | Creates a study, of which they're the owner and first manager |
| `GET /studies?from=&limit=` | A member | Lists their studies. Pass a page's `next` as `from` |
| `GET /studies/:id` | Its people | Shows its actions, its species and whether it's closed |
| `DELETE /studies/:id` | Its owner | Deletes it, with its estimates, results and scenarios |
| `GET /studies/:id/people` | Its managers | Lists its people, and who has estimated |
| `PUT /studies/:id/people/:name` | Its managers | Adds a member, with `role` `"expert"` or `"manager"` |
| `DELETE /studies/:id/people/:name` | Its managers | Removes anyone but the owner, with their estimates |
| `PUT /studies/:id/estimates` | Its experts | Replaces **all** of their own estimates. An empty list withdraws them |
| `GET /studies/:id/estimates` | Its experts | Shows their own estimates |
| `POST /studies/:id/close` | Its managers | Closes it for good, and works out the results |
| `GET /studies/:id/results` | Its managers | Shows the best packages, and the species that none secures |
| `GET /studies/:id/results/best?budget=` | Its managers | Shows one budget's plan |
| `GET /studies/:id/results/pooled` | Its managers | Shows the pooled figures |
| `POST /studies/:id/scenarios` | Its managers | Saves a scenario on a closed study, and returns its `id` |
| `GET /studies/:id/scenarios` | Its managers | Lists them, oldest first |
| `GET /studies/:id/scenarios/:scenario` | Its managers | Shows its `title`, its `terms` and the fields of `/results` |
| `GET /studies/:id/scenarios/:scenario/best?budget=` | Its managers | Shows its plan, and the species `gained` and `given_up` against the study's own |
| `DELETE /studies/:id/scenarios/:scenario` | Its managers | Deletes it |
| `GET /healthz` | Anyone | Says that the server is up |

A refusal looks like `{"error": "closed", "message": "This study is closed."}`, with a `field` if one is at fault.

**Retries.** A write to a study, or one that creates it, can be retried under an `idempotency-key` header. That's only safe for a day. A later retry runs again, and can undo a correction. If the reply to `/join` is lost, log in.

**Estimates** are whole percentages. To skip a species or an action, leave it out. With `"others_no_effect": true`, each action that an entry leaves out gets that entry's baseline as its figure, and is read back that way. An action that's sent as null is always a skip.

**Names** of species and actions match whatever their case, their spacing or any characters that don't show. A new study can't have two that match, and estimates and terms can use any name that matches. A name's language isn't known, so i, I, ı and İ are one letter, and "Kır" matches "Kir". Other accents count, and so do look-alikes such as a Cyrillic а.

**A scenario** has a `title` and any of these terms. A package that meets them all is *allowed*.

| Term | What it says |
|-|-|
| `secure_at` | Another level |
| `costs` | New costs, by action. The others keep theirs |
| `committed` | Actions that every package has |
| `ruled_out` | Actions that no package has |
| `not_together` | Up to 120 pairs of actions. No package has both of a pair |
| `must_secure` | Species that every package secures |

Its replies use its own level and costs, and only allowed packages, so its first package needn't be free. Terms that allow no package get 409 `impossible`. A budget that no allowed package fits gets 409 `over_budget`, with the cheapest one's cost.

**Limits.** Studies and scenarios can't be edited, so to correct one, delete it and create another. A study can have 16 actions, 500 species, 100 people and 20 scenarios, and a member can own 100 studies. Experts can't be removed after closing, so a closed study with an owner and 99 experts can't take another manager. A name can have 120 bytes, and has to show something. A cost is in whole units of any one currency, up to 10¹⁴. The largest study closes or saves a scenario in 0.1 to 0.3 s, and is read in a few milliseconds.

NOTES.md has the smaller rules.

## Running it for others

Set `HOST`, `PORT` or `DATA` to change where it listens and saves, and `HOSTS` to the names that it's reached by.

- **Set `JOIN_CODE` on any server that strangers can reach.** Without it anyone can join, or fill the server's memory so that estimates are refused. With it, `POST /join` needs that exact `code`, and otherwise gets 403 `wrong_code`. It needs at least 16 bytes, or the server won't start. Wrong guesses aren't slowed down, so make it random, as with `openssl rand -hex 16`. To change it, restart the server. Anyone who already has an account never needs it.
- **Members' names can look alike,** so someone can take a name like a manager's. Guesses at a password can also hold off its member, if both come from the same address.
- **Stop the server before copying or restoring its data,** or acknowledged writes can be lost. `/healthz` says only that it's up, even if nothing can be saved.
- **The data files aren't encrypted,** so whoever can read them can read every estimate.

## Older data

Data that earlier builds saved still opens, and what they worked out is kept. It differs in these ways:
- **A study that was closed before harm was counted** keeps its replies exactly, so its own plans don't warn of skips. A species' chance there is its baseline plus the largest improvement in the package, even if that's zero or less, so a useless action can hide a harmful one. That action is its `best_action`, and it has no `harmed_by`.
- **Results and scenarios that were saved before chances broke ties** keep their packages.
- **Scenarios always count harm and warn of skips,** and a new one breaks ties by chances. So on such studies, even one with no terms can differ from the study's own results.
- **An older study can have names that show nothing, or that now match,** such as "Fox bait" with one space and with two. There, an exact spelling means that one, and naming both isn't a repeat. Any other name that matches several gets 400 `ambiguous_name`. Saved terms and estimates stay where they are, even if an earlier server gave one to the wrong name. Both species go on counting, so to count one once, create the study again.

The proofs below assume that saved results match the estimates, that saved scenarios match the results, and that no study has the very same name twice. It's proved that this code keeps those true, starting from no data, but nothing checks them of data that's already on disk. test/upgrade.py tests the differences above on data that three earlier builds wrote.

## What's proved, and what's only tested

`stet prove` proves these for every request that doesn't crash or run out of time:
- **Estimates and terms** that are accepted keep each figure, skip and term under the name that was meant. `others_no_effect` fills in only what its entry leaves out, and gives the same as typing those figures.
- **Pooled figures** are the means described above, with each expert counted once. A skip doesn't move an improvement, and an action that no expert thinks would help gets no gain.
- **Chances** follow the rule above in every new closing and every scenario. Adding an action that doesn't help a species never raises its chance.
- **Packages** have the right cost and count, and each species counts once. Every budget has a package in a study's results. It fits, and no other that fits secures more species, or as many for less. In a new closing or scenario, none with the same cost and count has a higher total of chances.
- **Reports** show those packages and figures, rounded down. The results list exactly the estimated species that no package secures, with their best chances. A plan has each species in the right list, with its chance, its `best_action`, its `harmed_by` and its skipped actions.
- **A scenario's** packages meet all its terms, and are the best of those that do. Valid terms are `impossible`, and a budget is `over_budget`, exactly as described. Its summary has the highest chance that an allowed package gives each species that none secures. `gained` and `given_up` are exactly the species that only it, or only the study's own plan, secures. Saving or deleting one changes no study and no other scenario.
- **Estimates are sealed.** They affect nobody else's reply to a GET, except through a closed study's results and scenarios, which go only to its managers and hold only what's pooled. **But pooled figures can give away an expert's own,** as when only that expert estimated a species.
- **Changes** are made only by the right people. Nobody writes another's estimates, though removing an expert deletes theirs. Only managers change a study's people or scenarios, or close it, and its owner is never replaced. Studies, scenarios and a closed study's estimates and results are never edited, and only its owner can delete a study. These rules are also checked at every write.
- **Joining** with a password has to pass the check of the code, which accepts no other text if a code is set. No new study is stored with a blank name.

The proofs have limits:
- They show that the method is the one described, and not that it's the right one.
- They begin after a request's JSON is read, and end before the reply's is written. They trust the store, sign-in, which names match, and that each route passes on the real caller and inputs.
- Sealing is proved of the GETs in src/privacy.stet, which today are all that read stored data. It doesn't cover who has sent estimates, writes' replies, timing, crashes or the log.
- The proof about joining doesn't cover the library's other ways to make an account, which no route uses.

These are only tested, by `stet test --scripts`:
- Valid studies, estimates and terms are accepted, and bad or repeated ones get the right refusal. Estimates are stored and read back as they were sent.
- Names match as described, which is tried for every letter and every blank character.
- The reports, as they're sent, agree with a slow model on generated studies, and with exact fractions on the largest study. That includes which fields are left out, and which package is shown when totals tie too.
- The scenario that's saved is the one that was worked out, a retry saves it once, the list is oldest first, and a manager who asks for its plan gets it.
- Writes' replies give away no estimates beyond the pooled figures, and one study's people are kept out of another's.
- Wrong passwords and ended sessions are refused. The code that's checked is the request's, against `JOIN_CODE`. It's never stored, logged or sent back, and a short one stops the server.
- Estimates that race with closing are either counted or refused, and what was acknowledged survives a crash or a failing disk.

The ranges of inputs, the quotas and overflow are checked as the server runs.
