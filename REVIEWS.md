# Reviews

The three bugs below have since been fixed, and so have the tie that wipes out a species and the skip that looks harmless. The owner decided that the other questions need no change to the program.

## 2027-01-08, of commit 3b91831

Two bugs, both in how names are matched. None in the pooling, the search, who sees what, or saving.

### Bugs, worst first

**1. In an older study with two names that now match, a veto is ignored and an expert's figure moves.** It needs a study that was saved before commit 650d63d, since a new one like it is refused. I made the data with the build of 19d08b4, and then started today's server on it.

The study is at level 70, with the species Bilby, and the actions `"Fox bait"` (cost 20) and `"Fox  bait"` (two spaces, cost 90). Its expert has sent Bilby 20, with 90 under `"Fox bait"`.

- **Input:** once it's closed, save the scenario `{"title": "No bait", "ruled_out": ["Fox bait"]}`, and get its plan for a budget of 20.
  - **Right:** no package has `"Fox bait"`, by rule 10, or else the terms are refused.
  - **Did:** 201, with `"Fox  bait"` saved as the term. The plan is `"cost": 20, "actions": ["Fox bait"]`, which buys the action that was ruled out. Ruling out both gets 400 `repeated`, so no terms can name the first.
- **Input:** while it's open, the expert sends back the reply of `GET /studies/:id/estimates`.
  - **Right:** nothing changes, as the ticket and README.md say, or else it's refused.
  - **Did:** 204, and the 90 is now under `"Fox  bait"`, with `"Fox bait"` skipped. An estimate for the species `"Red fox"` moves to `"Red  fox"` in the same way.
- **Input:** the expert sends Bilby 20, `{"Fox bait": 90}`, with `"others_no_effect": true`.
  - **Right:** `"Fox bait"` keeps its 90, by rule 14.
  - **Did:** 204, and it reads back as `{"Fox bait": 20, "Fox  bait": 90}`. Sending that reply back gets 400 `repeated`.

The message of 650d63d says that such a study should be created again, but no reply tells its people so.

**2. A species can be listed twice, and count twice, if one copy has a blank braille cell or a control character.**

- **Input:** a new study at level 70, with Fence (cost 50), Bait (40) and `"species": ["Bilby", "Bilby\u2800", "Quoll"]`. An expert gives each a baseline of 20, both Bilbys 90 under Fence, and the Quoll 90 under Bait.
- **Right:** 400 `repeated` for `species[1]`, as `"Bilby\u200b"` gets. NOTES.md says that names match whatever "invisible characters" they have, and names the blank braille cell as one. SPEC.md says that a species counts once.
- **Did:** 201. The results say that Fence secures 2 species, so a budget of 50 buys it over the cheaper Bait. Also, in a study that lists only `"Bilby\u2800"`, an expert who types `"Bilby"` gets 400 `unknown_name`.

U+0001, U+007F and U+FFF9 do the same, though each of the four is refused as blank when it's a whole name.

### For the owner to decide

These follow README.md or NOTES.md, but could hurt a user. I saw each one.

- **Skips can decide what's secure.** At level 70, with baselines of 60 and 0, and only the second expert saying 50 under Fence, Fence "secures" the species at 80.00, though nobody gave more than 60. With 10 and 60, and only the second saying 90, it "cannot be secured", at 65.00. Neither the plan nor the results warn of it. Should they?
- **An action that nobody estimated for a species counts as harmless.** With Quoll 80 and no figure for Bait, a plan that buys Bait shows the Quoll as secured at 80.00, and doesn't say that Bait's effect is unknown. SPEC.md says that a skip is never treated as zero. Should the plan name such actions?
- **A manager can read an expert's exact figures.** The only expert to estimate the Bilby sent 23 and 91, and the pooled reply has 23.00 and 91.00. Should there be a minimum panel?
- **A study that was closed before harm was counted still hides harm.** Its plan buys Bait and Signs, and shows the Quoll as secured at 80.00, though Bait takes it to 10. Nothing in the reply marks the old rule. Should it?
- **Members' names can look alike.** `аnn`, with a Cyrillic а, joined beside `ann` and added Eve to a study, where the owner's name reads as Ann's. Eve can't leave it (403). A join code keeps out only strangers.
- **One person can fill the server.** With no join code and `STET_MEMORY=128M`, a few accounts made 483 large studies in 5 s, and another expert's estimates then got 507.
- **Any manager can erase an expert's estimates,** by removing them before closing. Adding them again brings nothing back.

### What I tried, and found right

- 600 random studies and 1,668 scenarios through the built server, against a model of my own in exact fractions. They had ties, free actions, harm, skips, nulls, `others_no_effect`, respelled names and removed experts, and I asked for budgets on both sides of each package's cost.
- Odd JSON (repeated, misspelled, null and fractional fields), odd budgets, and odd names of members.
- A study's routes with no token, as a stranger and as an expert. Wrong join codes, logging out, and the limit on sessions.
- Retries under one key, across a crash too, and that key from another member or for another study.
- 20 experts racing with two closes, 30 scenarios racing for 16 places, and 8 kills under load. Nothing acknowledged was lost.
- A data file that was cut short, emptied, removed or had a bit flipped, and a second server on the same folder. It refused to start each time.
- The largest study, with 99 experts and 501 best packages. Closing it or saving a scenario took under 0.25 s. 99 sheets of 3 MB sent at once were all accepted, in 8 s.

## 2027-01-08, a second review, of commit 3cab354

One small bug, again in how names are matched. The code hasn't changed since the review above, so its two bugs are still open.

### The bug

**A Turkish name doesn't match itself in another case, so a species can count twice.**

- **Input:** a new study at level 70, with Fence (cost 50), Bait (40) and `"species": ["Kızıl geyik", "KIZIL GEYİK", "Quoll"]`. The second is the first, the red deer, in capitals. An expert gives each a baseline of 20, both deer 90 under Fence, and the Quoll 90 under Bait.
- **Right:** 400 `repeated` for `species[1]`. NOTES.md and README.md say that names match "whatever their case", with no exception, and SPEC.md says that a species counts once. `"Weiß"` beside `"WEISS"` is refused, and so is `"Λύκος"` beside `"ΛΎΚΟΣ"`.
- **Did:** 201. Fence secures 2 species, so a budget of 50 buys it over the cheaper Bait. Also, in a study with the species `"İbibik"` and the action `"İzleme"`, an estimate for `"ibibik"` or `"izleme"` gets 400 `unknown_name`, and so does ruling out `"izleme"`.

### For the owner to decide

These follow NOTES.md or the server library's ways, but could hurt a user. I saw each one.

- **A tie can go to the package that wipes a species out.** At level 70, Bait and Fence each cost 20. The Bilby is 20, with 70 under Bait and 95 under Fence. The Quoll is 65, with 0 under Bait and 65 under Fence. Even with a budget of 1,000 the plan buys Bait, since it's listed first, and the results never mention Fence, which is better for both. Should chances break a tie?
- **Two harms count as one.** With Quoll 95, and 70 under each of Bait and Burn, a plan that buys both shows it as secured at 70.00, and names only Bait as harming it. If the losses added up it would be at 45. Should the plan name every action that harms?
- **A gain can hide certain loss.** With Quoll 20, 90 under Fence and 0 under Bait, a plan that buys both shows it as secured at 70.00, since its loss can't be more than its baseline of 20.
- **A retry is only safe for a day,** which README.md doesn't say. An expert sent a baseline of 20 under an `idempotency-key`, and then corrected it to 55. A retry of the first, 25 hours later on a simulated clock, got 204 and put the 20 back.
- **A stranger can keep a member from logging in, even with a join code,** if the server sees both at one address. While 12 connections guessed at Ann's password, her right one got 429 seven times out of eight. It worked from another address.
- **A closed study with an owner and 99 experts can never have another manager.** Adding one gets 409 since it's full, and removing an expert gets 409 since it's closed, even if they sent nothing.
- **`/healthz` says 200 while nothing can be saved.** With the data files replaced or removed under the running server, writes got 503 and it went on saying `ok`.
- **Restoring data under a running server can lose what it then acknowledges.** With the folder moved and a copy put in its place, one more write got 204, and was only in the moved folder. With an older copy written over the files, writes went on getting 204, and the next start refused the data as damaged. README.md says nothing of backups, or of stopping the server first.

### What I tried, and found right

- Upgrades from the builds of d6b2748, 781c54b, afceeb9 and 9f4b8a0, which cover all four saved formats, both directly and through each in turn, after a clean stop and after a kill. In 320 random studies, the old replies stayed the same byte for byte, and sessions and retry keys still worked. The packages of new closings and scenarios matched a model of my own. An older build refused data that it would have had to drop.
- 60 races each of a scenario with its author's removal, a scenario with its study's deletion, estimates with their expert's removal, and two managers removing each other.
- 30 studies of 16 actions and 500 species closed at once, and then 60 scenarios at once, even on one core. None was refused, and another study's expert waited about 1 s at most. The largest sheet took under 0.1 s with names in Greek, Hangul, emoji or stacked accents.
- Full memory, a restart while full, and deleting studies to recover. The largest replies got 503 until then. Also a data file that couldn't grow, and a data folder reached through a link.
- Paging through 100 studies at seven page sizes, deleting studies between pages, and another member's cursor. A damaged cursor starts again from the first page.
- Members' names with `%`, `?`, `#`, `/` or `..`, and odd paths. None reached another member or deleted a study.
- Empty, doubled, cut and deeply nested bodies, none of which changed the saved estimates. Join codes with spaces, accents or a line break.
- On a simulated clock, the 30 days of a session, which session a 21st login ends, and the order of scenarios after the clock is set back.
- README.md's commands.
