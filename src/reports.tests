// Compares what managers are sent with a slow model, written from SPEC.md and NOTES.md, that goes
// from the experts' raw figures to the answer and calls none of the real code.
import ./names { Name }
import ./sheet { Entry }
import ./study { Action }

const action_count = 4
const species_count = 5
const all_actions = List.filled_by<Int>(action_count, action => action)

// Coarse values, so that costs tie and chances land exactly on the level.
type Tenths = Int where 0 <= it <= 10
type Price = Int where 0 <= it <= 3

// An action is left out, sent as null, or given a figure.
data View { baseline: Tenths, with_action: [Tenths??; action_count], others_no_effect: Bool? }
type Expert = [View?; species_count]
data World { prices: [Price; action_count], experts: [Expert; 3], level: Tenths } where level >= 1

// ## The model
// Its chances are in sixths of a percent, so that a mean of up to three is exact.

fn mean(tenths: [Int]) -> Int? {
  if tenths.is_empty() { none } else { tenths.sum() * 60 / tenths.size }
}

fn points(sixths: Int) -> Points { Points.units((sixths * 100).floor_div(6)) }

fn World.views(self, species: Int) -> List<View> { @experts.filter_map(expert => expert[species]) }

fn View.gain(self, action: Int) -> Int? {
  match @with_action[action] {
    some(some(figure)) => figure - @baseline
    none if @others_no_effect == true => 0
    else => none
  }
}

fn World.gains(self, species: Int, action: Int) -> List<Int> {
  @views(species).filter_map(view => view.gain(action))
}

fn World.improvements(self, species: Int, package: [Int]) -> List<Int> {
  package.filter_map(action => mean(@gains(species, action)))
}

fn World.largest_gain(self, species: Int, package: [Int]) -> Int? {
  @improvements(species, package).filter(change => change > 0).max()
}

fn World.largest_loss(self, species: Int, package: [Int]) -> Int? {
  @improvements(species, package).filter(change => change < 0).min()
}

fn World.chance(self, species: Int, package: [Int]) -> Int? {
  baseline = try mean(@views(species).map(view => Int(view.baseline)))
  baseline + (@largest_gain(species, package) else 0) + (@largest_loss(species, package) else 0)
}

fn World.first_with(self, improvement: Int?, species: Int, package: [Int]) -> Text? {
  wanted = try improvement
  "a{try package.first_where(action => mean(@gains(species, action)) == wanted)}"
}

fn World.secured(self, package: [Int]) -> List<Text> {
  var names = List<Text>()
  for species in 0..species_count {
    if @chance(species, package) is some(chance) and chance >= @level * 60 {
      names.push("s{species}")
    }
  }

  names
}

fn World.warning(self, species: Int, package: [Int]) -> List<Text> {
  package.filter(action => @gains(species, action).is_empty()).map(action => "a{action}")
}

fn World.cost(self, package: [Int]) -> Int { package.sum(action => Int(@prices[action])) }

// In hundredths of a percent, as it's shown.
fn World.shown(self, species: Int, package: [Int]) -> Int? {
  (try @chance(species, package)).clamp(0, 600) * 100 / 6
}

// The better of two packages has the lower rank.
fn World.rank(self, package: [Int]) -> (Int, Int, Int) {
  chances = List.filled_by(species_count, species => @shown(species, package))
  (-@secured(package).size, @cost(package), -chances.filter_map(chance => chance).sum())
}

// Of two that rank the same, the earlier here is chosen.
fn all_packages() -> List<List<Int>> {
  var packages: List<List<Int>> = [[]]
  for action in 0..action_count {
    for smaller in copy packages { packages.push(smaller + [action]) }
  }

  packages
}

fn World.best(self, budget: Int) -> List<Int> {
  affordable = all_packages().filter(package => @cost(package) <= budget)
  affordable.sorted_by(package => @rank(package))[0]
}

// ## The real code

fn World.study(self) -> Study {
  Study {
    title: "Model",
    secure_at: @level * 10,
    actions: List.filled_by(action_count, at => Action { name: "a{at}", cost: @prices[at] }),
    species: List.filled_by<Name>(species_count, at => "s{at}"),
  }
}

fn entries(expert: Expert) -> List<Entry> {
  var sent = List<Entry>()
  for species, given in reverse expert {
    view = given else continue
    var entry = Entry {
      species: "s{species}",
      baseline: view.baseline * 10,
      others_no_effect: view.others_no_effect,
    }

    for action, named in reverse view.with_action {
      if named is some(chance) {
        entry.actions["a{action}"] = chance.map(tenths => sheet.Percent(tenths * 10))
      }
    }

    sent.push(entry)
  }

  sent
}

fn World.results(self) -> Results {
  sheets = @experts.map(expert => sheet.from_entries(@study(), entries(expert)))
  results.work_out(@study(), sheets, Moment.epoch())
}

fn position_of(outcome: Outcome) -> Int {
  outcome.species[1..].to_int() else panic("it's s and a number")
}

// ## The comparisons

test "every budget gets the model's package, chances and best actions" (world: World) {
  closed = world.results()
  var steps = List<Step>()
  for budget in 0..=12 {
    best = world.best(budget)
    shown = plan(world.study(), closed, budget)
    expect shown.actions == best.map(action => "a{action}") and shown.cost == world.cost(best)
    expect shown.secured.map(outcome => outcome.species) == world.secured(best)
    expect shown.secured.size + shown.not_secured.size + shown.not_estimated.size == species_count
    for outcome in shown.secured + shown.not_secured {
      species = position_of(outcome)
      expect world.shown(species, best) == outcome.chance.units
      (gain, loss) = (world.largest_gain(species, best), world.largest_loss(species, best))
      expect outcome.best_action == world.first_with(gain, species, best)
      expect outcome.harmed_by == world.first_with(loss, species, best).map(name => some(copy name))
      expect outcome.actions_not_estimated == world.warning(species, best)
    }

    listed = (shown.secured + shown.not_secured).map(outcome => outcome.species)
    expect (listed + shown.not_estimated).sorted() == world.study().species

    steps.push_unique(Step {
      cost: shown.cost,
      actions: shown.actions,
      species_secured: shown.secured.size,
    })
  }

  expect summary(world.study(), closed).packages == steps
}

test "a species is called out of reach just when it's estimated and no package secures it" (
  world: World,
) {
  shown = summary(world.study(), world.results())
  for species in 0..species_count {
    name = "s{species}"
    best = all_packages().filter_map(package => world.chance(species, package)).max()
    expect shown.not_estimated.has(name) == (best is none)
    listed = shown.cannot_be_secured.first_where(lost => lost.species == name)
    if best is some(chance) and chance < world.level * 60 {
      skipped = all_actions.filter(action => world.gains(species, action).is_empty())
      expect listed?.best_chance == points(chance)
      expect listed?.actions_not_estimated == skipped.map(action => "a{action}")
    } else {
      expect listed is none
    }
  }
}

test "the pooled figures are the model's, and leave out just what nobody estimated" (world: World) {
  var expected = List<SpeciesFigures>()
  for species in 0..species_count {
    baseline = world.chance(species, []) else continue
    actions = all_actions.filter_map(action => {
      gains = world.gains(species, action)
      improvement = try mean(gains)
      ActionFigures {
        name: "a{action}",
        experts: gains.size,
        improvement: points(improvement),
        chance: points((baseline + improvement).clamp(0, 600)),
      }
    })

    experts = world.views(species).size
    expected.push(SpeciesFigures {
      name: "s{species}",
      experts,
      baseline: points(baseline),
      actions,
    })
  }

  expect evidence(world.study(), world.results()).species == expected
}

test "the entries that an expert reads back make the same sheet, without others_no_effect" (
  world: World,
) {
  for expert in world.experts {
    own = sheet.from_entries(world.study(), entries(expert))
    shown = own.to_entries(world.study())
    expect shown.all(entry => entry.others_no_effect is none)
    expect sheet.from_entries(world.study(), shown) == own
  }
}

// ## Scenarios

type ActionAt = Int where 0 <= it < action_count
type SpeciesAt = Int where 0 <= it < species_count
type Offset = Int where 1 <= it < action_count

// One wish adds to one term. A scenario has few, since many would seldom allow any package.
type Wish =
  | level(Tenths)
  | price(ActionAt, Price)
  | commit(ActionAt)
  | rule_out(ActionAt)
  | keep_apart(ActionAt, Offset)
  | secure(SpeciesAt)

fn partner(action: ActionAt, offset: Offset) -> Int { (action + offset) % action_count }

fn World.revised(self, wishes: [Wish]) -> World {
  var prices = @prices, level = @level
  for wish in wishes {
    if wish is :level(tenths) and tenths >= 1 { level = tenths }
    if wish is :price(action, price) { prices[action] = price }
  }

  World { prices, experts: @experts, level }
}

fn World.allowed(self, wishes: [Wish]) -> List<List<Int>> {
  all_packages().filter(package => wishes.all(wish => match wish {
    :level(_) | :price(_, _) => true
    :commit(action) => package.has(action)
    :rule_out(action) => not package.has(action)
    :keep_apart(action, offset) =>
      not (package.has(action) and package.has(partner(action, offset)))
    :secure(species) => @secured(package).has("s{species}")
  }))
}

fn with_name(names: List<Name>?, name: Name) -> List<Name> {
  var longer = copy names else []
  longer.push_unique(name)
  longer
}

fn terms_of(wishes: [Wish]) -> Terms {
  var sent = Terms {}, costs = Map<Name, study.Cost>(), pairs = List<terms.Pair>()
  for wish in wishes {
    match wish {
      :level(tenths) => if tenths >= 1 { sent.secure_at = tenths * 10 }
      :price(action, price) => costs["A{action}"] = price
      :commit(action) => sent.committed = with_name(sent.committed, "A{action}")
      :rule_out(action) => sent.ruled_out = with_name(sent.ruled_out, "A{action}")
      :keep_apart(action, offset) => pairs.push(["A{action}", "A{partner(action, offset)}"])
      :secure(species) => sent.must_secure = with_name(sent.must_secure, "S{species}")
    }
  }

  Terms { ..sent, costs, not_together: pairs }
}

fn World.scenario(self, wishes: [Wish]) -> Scenario {
  scenario.work_out("What if", terms_of(wishes), @study(), @results().species).scenario
}

test "a scenario gets the model's package at every budget, or is refused as the model is" (
  original: World,
  drawn: [Wish?; 5],
) {
  wishes = drawn.filter_map(wish => wish)
  world = original.revised(wishes)
  allowed = world.allowed(wishes)
  if allowed.is_empty() {
    expect original.scenario(wishes) fails error.Error { status: 409, .. }
    return
  }

  (asked, closed, saved) = (original.study(), original.results(), original.scenario(wishes))
  ranked = allowed.sorted_by(package => world.rank(package))
  var steps = List<Step>()
  for budget in 0..=12 {
    best = ranked.first_where(package => world.cost(package) <= budget) else {
      expect scenario_plan(asked, closed, saved, budget) fails error.Error { status: 409, .. }
      continue
    }

    reply = scenario_plan(asked, closed, saved, budget)
    shown = reply.plan.value
    (secured, own) = (world.secured(best), original.secured(original.best(budget)))
    expect shown.actions == best.map(action => "a{action}") and shown.cost == world.cost(best)
    expect shown.secured.map(outcome => outcome.species) == secured
    for outcome in shown.secured + shown.not_secured {
      expect outcome.actions_not_estimated == world.warning(position_of(outcome), best)
    }

    expect reply.gained == secured.filter(name => not own.has(name))
    expect reply.given_up == own.filter(name => not secured.has(name))
    steps.push_unique(Step {
      cost: shown.cost,
      actions: shown.actions,
      species_secured: secured.size,
    })
  }

  shown = scenario_summary(asked, closed, saved).results.value
  expect shown.packages == steps and shown.secure_at == world.level * 10
  expect shown.cannot_be_secured == List.filled_by(species_count, at => at).filter_map(species => {
    highest = try allowed.filter_map(package => world.chance(species, package)).max()
    if highest >= world.level * 60 { return none }
    skipped = all_actions.filter(action => world.gains(species, action).is_empty())
    OutOfReach {
      species: "s{species}",
      best_chance: points(max(highest, 0)),
      actions_not_estimated: skipped.map(action => "a{action}"),
    }
  })
}

test "a scenario with no terms has the study's own reports" (world: World) {
  (asked, closed, saved) = (world.study(), world.results(), world.scenario([]))
  expect scenario_summary(asked, closed, saved).results.value == summary(asked, closed)
  for budget in 0..=12 {
    reply = scenario_plan(asked, closed, saved, budget)
    expect reply.plan.value == plan(asked, closed, budget)
    expect reply.gained.is_empty() and reply.given_up.is_empty()
  }
}
