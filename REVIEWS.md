# Reviews

## 2027-01-08, of commit 3b91831

Two bugs, both in how names are matched. None in the pooling, the search, who sees what, or saving.

### Bugs, worst first

**1. In an older study with two names that now match, a veto is ignored and an expert's figure moves.** It needs a study that was saved before commit 650d63d, since a new one like it is refused. I made the data with the build of 19d08b4, and then started today's server on it.

The study is at level 70, with the species Bilby, and the actions `"Fox bait"` (cost 20) and `"Fox  bait"` (two spaces, cost 90). Its expert has sent Bilby 20, with 90 under `"Fox bait"`.

- **Input:** once it's closed, save the scenario `{"title": "No bait", "ruled_out": ["Fox bait"]}`, and get its plan for a budget of 20.
  - **Right:** no package has `"Fox bait"`, by rule 10, or else the terms are refused.
  - **Did:** 201, with `"Fox  bait"` saved as the term. The plan is `"cost": 20, "actions": ["Fox bait"]`, which buys the action that was ruled out. Ruling out both gets 400 `repeated`, so no terms can name the first.
- **Input:** while it's open, the expert sends back the reply of `GET /studies/:id/estimates`.
  - **Right:** nothing changes, as the ticket and README.md say, or else it's refused.
  - **Did:** 204, and the 90 is now under `"Fox  bait"`, with `"Fox bait"` skipped. An estimate for the species `"Red fox"` moves to `"Red  fox"` in the same way.
- **Input:** the expert sends Bilby 20, `{"Fox bait": 90}`, with `"others_no_effect": true`.
  - **Right:** `"Fox bait"` keeps its 90, by rule 14.
  - **Did:** 204, and it reads back as `{"Fox bait": 20, "Fox  bait": 90}`. Sending that reply back gets 400 `repeated`.

The message of 650d63d says that such a study should be created again, but no reply tells its people so.

**2. A species can be listed twice, and count twice, if one copy has a blank braille cell or a control character.**

- **Input:** a new study at level 70, with Fence (cost 50), Bait (40) and `"species": ["Bilby", "Bilby\u2800", "Quoll"]`. An expert gives each a baseline of 20, both Bilbys 90 under Fence, and the Quoll 90 under Bait.
- **Right:** 400 `repeated` for `species[1]`, as `"Bilby\u200b"` gets. NOTES.md says that names match whatever "invisible characters" they have, and names the blank braille cell as one. SPEC.md says that a species counts once.
- **Did:** 201. The results say that Fence secures 2 species, so a budget of 50 buys it over the cheaper Bait. Also, in a study that lists only `"Bilby\u2800"`, an expert who types `"Bilby"` gets 400 `unknown_name`.

U+0001, U+007F and U+FFF9 do the same, though each of the four is refused as blank when it's a whole name.

### For the owner to decide

These follow README.md or NOTES.md, but could hurt a user. I saw each one.

- **Skips can decide what's secure.** At level 70, with baselines of 60 and 0, and only the second expert saying 50 under Fence, Fence "secures" the species at 80.00, though nobody gave more than 60. With 10 and 60, and only the second saying 90, it "cannot be secured", at 65.00. Neither the plan nor the results warn of it. Should they?
- **An action that nobody estimated for a species counts as harmless.** With Quoll 80 and no figure for Bait, a plan that buys Bait shows the Quoll as secured at 80.00, and doesn't say that Bait's effect is unknown. SPEC.md says that a skip is never treated as zero. Should the plan name such actions?
- **A manager can read an expert's exact figures.** The only expert to estimate the Bilby sent 23 and 91, and the pooled reply has 23.00 and 91.00. Should there be a minimum panel?
- **A study that was closed before harm was counted still hides harm.** Its plan buys Bait and Signs, and shows the Quoll as secured at 80.00, though Bait takes it to 10. Nothing in the reply marks the old rule. Should it?
- **Members' names can look alike.** `аnn`, with a Cyrillic а, joined beside `ann` and added Eve to a study, where the owner's name reads as Ann's. Eve can't leave it (403). A join code keeps out only strangers.
- **One person can fill the server.** With no join code and `STET_MEMORY=128M`, a few accounts made 483 large studies in 5 s, and another expert's estimates then got 507.
- **Any manager can erase an expert's estimates,** by removing them before closing. Adding them again brings nothing back.

### What I tried, and found right

- 600 random studies and 1,668 scenarios through the built server, against a model of my own in exact fractions. They had ties, free actions, harm, skips, nulls, `others_no_effect`, respelled names and removed experts, and I asked for budgets on both sides of each package's cost.
- Odd JSON (repeated, misspelled, null and fractional fields), odd budgets, and odd names of members.
- A study's routes with no token, as a stranger and as an expert. Wrong join codes, logging out, and the limit on sessions.
- Retries under one key, across a crash too, and that key from another member or for another study.
- 20 experts racing with two closes, 30 scenarios racing for 16 places, and 8 kills under load. Nothing acknowledged was lost.
- A data file that was cut short, emptied, removed or had a bit flipped, and a second server on the same folder. It refused to start each time.
- The largest study, with 99 experts and 501 best packages. Closing it or saving a scenario took under 0.25 s. 99 sheets of 3 MB sent at once were all accepted, in 8 s.
