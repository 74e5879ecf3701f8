import ./sheet { Percent }

// These two are for other modules' tests as well.
pub fn one_expert(baseline: Percent, with_action: [Percent?]) -> Pooled {
  estimate = Estimate { baseline, with_action: copy with_action }
  pool([estimate], with_action.size) else panic("there's an estimate")
}

// Each expert has a baseline and their figures. Returns none if there are no experts.
pub fn pool_panel<n>(experts: [(Percent, [Percent?; n])]) -> Pooled? {
  pool(experts.map(((baseline, sent)) => Estimate { baseline, with_action: copy sent[..] }), n)
}

fn says(baseline: Percent, chance: Percent?) -> Estimate {
  Estimate { baseline, with_action: [chance] }
}

fn pooled(estimates: [Estimate]) -> Pooled { pool(estimates, 1) else panic("there are estimates") }

fn chance(estimates: [Estimate]) -> Mean {
  Pooled { baseline, improvements } = pooled(estimates)
  baseline.plus(improvements[0] else panic("the action was estimated"))
}

test "an improvement is measured against the same expert's baseline" {
  // The optimist sees no gain, and the pessimist's baseline doesn't make it look like one.
  expect mean_improvement([says(80, 80), says(10, none)], 0) == Mean { total: 0, count: 1 }
  expect mean_improvement([says(80, 90), says(10, 40)], 0) == Mean { total: 40, count: 2 }
}

test "a skip isn't a zero, and a zero isn't a skip" {
  expect chance([says(40, 80), says(40, none)]).as_chance() == 80
  expect chance([says(40, 80), says(40, 0)]).as_chance() == 40
  expect pooled([says(40, none)]).improvements[0] is none
  expect pool([], 1) is none
}

test "a chance that's exactly at the level reaches it, though its parts are thirds" {
  exact = chance([says(10, 70), says(10, 70), says(11, 70)])
  expect exact.reaches(70) and exact.as_chance() == 70
  short = chance([says(10, 70), says(10, 70), says(11, 69)])
  expect not short.reaches(70) and short.as_chance() == 69.66
}

test "a chance is shown from 0 to 100, and an improvement may be negative" {
  expect chance([says(100, none), says(0, 100)]).as_chance() == 100
  expect chance([says(0, none), says(100, 0)]).as_chance() == 0
  expect Mean { total: -1, count: 3 }.points() == -0.34
}
