import ./pooling { one_expert, pool_panel }
import ./sheet { Percent }
import ./species_tables { outlook }

test "two actions' improvements aren't added together" {
  pooled = one_expert(30, [55, 60])
  expect not outlook(pooled, 70).is_secured_by(0b11)
  expect credit(pooled, 0b11, each(Rule.all))
    == Credit { action: 1, chance: Mean { total: 60, count: 1 } }
}

test "the best action has the highest mean, and the first of equals is named" {
  baseline = Mean { total: 60, count: 3 }
  improvements: List<Mean?> = [
    Mean { total: 30, count: 3 },
    Mean { total: 11, count: 1 },
    Mean { total: 22, count: 2 },
  ]
  expect credit(Pooled { baseline, improvements }, 0b111, each(Rule.all)).action == 1
}

test "an action that everyone skipped leaves a species at its baseline" {
  expect outlook(one_expert(80, [none]), 70).is_secured_by(0b1)
  expect not outlook(one_expert(60, [none]), 70).is_secured_by(0b1)
  expect credit(one_expert(80, [none]), 0b1, each(Rule.all)).action is none
}

test "a package that harms a species loses it, unless a gain makes up for the largest loss" {
  species = outlook(one_expert(80, [60, none, 75, 90, 89]), 70)
  expect species.is_secured_by(0b000)
  expect not species.is_secured_by(0b001) and not species.is_secured_by(0b011)
  expect species.is_secured_by(0b100) and not species.is_secured_by(0b101)
  expect species.is_secured_by(0b01101) and not species.is_secured_by(0b10001)
}

test "a species that nobody estimated is never counted" {
  expect not outlook(none, 1).is_secured_by(each(0, 0xffff))
}

test "the last of 16 actions counts" {
  pooled = one_expert(0, List.filled_by(16, action => if action == 15 { 90 } else { none }))
  expect outlook(pooled, 70).is_secured_by(0x8000) and not outlook(pooled, 70).is_secured_by(0x7fff)
}

test "the last of 16 actions can harm" {
  pooled = one_expert(90, List.filled_by(16, action => if action == 15 { 0 } else { none }))
  expect outlook(pooled, 70).is_secured_by(0x7fff) and not outlook(pooled, 70).is_secured_by(0xffff)
  expect credit(pooled, 0xffff, :gain_less_loss).harmed_by == 15
}

test "a species is secured just when the chance that it's credited with reaches the level" (
  experts: [(Percent, [Percent?; 4])],
  level: Level,
) {
  pooled = pool_panel(experts) else return
  for package in u16(0)..16 {
    expect outlook(pooled, level).is_secured_by(package)
      == credit(pooled, package, :gain_less_loss).chance.reaches(level)
  }
}
