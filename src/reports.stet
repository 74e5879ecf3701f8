// Puts names to a closed study's results, in the shapes that managers are sent.
import json { Json }
import ./pooling { Points }
import ./results { Results }
import ./securing { Package, includes }
import ./study { Study }

pub data Summary is Json {
  closed_at: Moment,
  experts: Int,
  secure_at: Int,
  packages: List<Step>,
  cannot_be_secured: List<OutOfReach>,
  not_estimated: List<Text>,  // Nothing is known about these, so they aren't called lost.
}

// The best package for any budget from its cost up to, but not including, the next one's.
pub data Step { cost: Int, actions: List<Text>, species_secured: Int }

pub data OutOfReach { species: Text, best_chance: Points, actions_not_estimated: List<Text> }

pub fn summary(study: Study, results: Results) -> Summary {
  var cannot_be_secured = List<OutOfReach>(), not_estimated = List<Text>()
  for at, species in study.species {
    pooled = results.species[at] else {
      not_estimated.push(species)
      continue
    }

    outlook = securing.outlook(pooled, study.secure_at)
    if outlook.can_be_secured() { continue }
    with_all_actions = securing.credit(pooled, Package.max_value()).chance
    cannot_be_secured.push(OutOfReach {
      species,
      best_chance: max(pooled.baseline.as_chance(), with_all_actions.as_chance()),
      actions_not_estimated: action_names(study, ~outlook.estimated),
    })
  }

  packages = results.choices.map(choice => Step {
    cost: choice.cost,
    actions: action_names(study, choice.package),
    species_secured: choice.secured,
  })

  Summary {
    closed_at: results.closed_at,
    experts: results.experts,
    secure_at: study.secure_at,
    packages,
    cannot_be_secured,
    not_estimated,
  }
}

fn action_names(study: Study, package: Package) -> List<Text> {
  var names = List<Text>()
  for at, action in study.actions {
    if includes(package, at) { names.push(action.name) }
  }

  names
}
