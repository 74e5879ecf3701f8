import ./pooling { one_expert, pool_panel }
import ./sheet { Percent }
import ./study { Action }

fn free_actions(count: Size) -> List<Action> {
  List.filled_by(count, at => Action { name: "{at}", cost: 0 })
}

fn best(packages: [Package], baseline: Percent, with_action: [Percent?]) -> Points? {
  best_chances(packages, free_actions(with_action.size), [one_expert(baseline, with_action)])[0]
}

test "a gain only counts along with the losses that it can't be had without" {
  chances: List<Percent?> = [90, 70, 20, 45]
  expect best([0b0000, 0b0001], 50, chances) == 90
  expect best([0b0000, 0b0101], 50, chances) == 60
  expect best([0b0101, 0b1010], 50, chances) == 65
  expect best([0b0100, 0b1100], 50, chances) == 20
}

test "if every action harms, the baseline is the best just if doing nothing is listed" {
  expect best([0b00, 0b01, 0b10], 50, [30, 40]) == 50
  expect best([0b01, 0b10], 50, [30, 40]) == 40
}

test "the last of 16 actions counts" {
  chances = List.filled_by<Percent?>(16, action => if action == 15 { 90 } else { 40 })
  expect best([0x7fff, 0xffff], 50, chances) == 80 and best([0x8000], 50, chances) == 90
}

type SmallPackage = Int where 0 <= it < 32

test "the best chance is the highest of those that the packages are credited with" (
  experts: [(Percent, [Percent?; 5]); 3],
  first: SmallPackage,
  others: [SmallPackage],
) {
  pooled = pool_panel(experts) else panic("there are experts")
  packages = [u16(first)] + others.map(bits => u16(bits))
  chances =
    packages.map(package => securing.credit(pooled, package, :gain_less_loss).chance.as_chance())
  expect best_chances(packages, free_actions(5), [none, pooled]) == [none, chances.max()]
}
