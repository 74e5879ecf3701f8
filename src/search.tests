import ./means { Mean }
import ./pooling { one_expert }
import ./study { Action, Cost }

fn costing(costs: [Cost]) -> List<Action> { costs.map(cost => Action { name: "{cost}", cost }) }

// A species that's doomed with no help, and that each of these actions would secure.
fn saved_by(helpers: [Int]) -> Pooled? {
  one_expert(10, List.filled_by(4, at => if helpers.has(at) { 90 } else { 10 }))
}

fn steps(costs: [Cost], species: [Pooled?]) -> List<(Package, Int, Int)> {
  frontier(costing(costs), species, 70).map(choice => (choice.package, choice.cost, choice.secured))
}

test "two actions that complement each other beat two that help the same species" {
  species = [saved_by([0, 1]), saved_by([0, 1]), saved_by([2])]
  expect steps([10, 11, 12], species) == [(0b000, 0, 0), (0b001, 10, 2), (0b101, 22, 3)]
}

test "a larger budget may drop the action that was the best value" {
  species = [saved_by([0]), saved_by([1]), saved_by([1])]
  expect steps([1, 10], species) == [(0b00, 0, 0), (0b01, 1, 1), (0b10, 10, 2), (0b11, 11, 3)]
}

test "equal totals go to the earlier action, and a free one is only taken if it helps" {
  expect steps([5, 5, 0], [saved_by([0, 1])]) == [(0b000, 0, 0), (0b001, 5, 1)]
  expect steps([5, 5, 0], [saved_by([2])]) == [(0b100, 0, 1)]
}

// A species with this baseline, which each of two actions changes by `total / count` points.
fn changed_by(baseline: Int, totals: [Int; 2], count: Int) -> Pooled? {
  improvements = totals.map(total => some(Mean { total, count }))
  Pooled { baseline: Mean { total: baseline, count: 1 }, improvements }
}

test "a total is of the chances as they're shown, rounded down and kept within 0 to 100" {
  for (species, winner) in [
    (changed_by(50, [1, 2], count: 201), 0b01),
    (changed_by(50, [1, 2], count: 200), 0b10),
    (changed_by(90, [10, 30], count: 1), 0b01),
    (changed_by(90, [9, 30], count: 1), 0b10),
    (changed_by(10, [-30, -10], count: 1), 0b01),
    (changed_by(10, [-30, -9], count: 1), 0b10),
  ] {
    expect steps([5, 5], [saved_by([0, 1]), none, species])[1].0 == winner
  }
}

test "a package may cost exactly the budget, and not one more" {
  choices = frontier(costing([10]), [saved_by([0])], 70)
  expect best_within(choices, 9)?.package == 0 and best_within(choices, 10)?.package == 1
}

test "a search of some packages finds those that the rest would have beaten" {
  species = [saved_by([0, 1]), saved_by([0, 2])]
  expect steps([1, 5, 5], species) == [(0b000, 0, 0), (0b001, 1, 2)]
  choices = frontier_among([0b010, 0b100, 0b110], costing([1, 5, 5]), species, 70)
  expect choices.map(choice => (choice.package, choice.cost)) == [(0b010, 5), (0b110, 10)]
}
