// What saving a scenario works out. It's made from a closed study's pooled figures, and never sees
// the estimates.
import error
import ./action_sets { Package }
import ./ceiling
import ./means { Points }
import ./names { Name }
import ./pooling { Pooled }
import ./search { Choice, exact_cost, exact_count }
import ./securing { shown_chance }
import ./study { Study }
import ./terms { Terms }

pub data Scenario {
  title: Name,
  terms: Terms,                 // In the study's spelling.
  choices: List<Choice>,        // The best of the allowed packages, cheapest first.
  best_chances: List<Points?>,  // By the species' position. It's none if everyone skipped it.
}

// Whether it has the best of the packages that its terms allow, with their true costs and counts,
// and the highest chances that any of those gives. `revised` is its study, with the terms applied.
pub spec fn Scenario.fits(self, revised: Study, species: [Pooled?]) -> Bool {
  (actions, level) = (revised.actions, revised.secure_at)
  @terms.require_only_known_names(revised)
    and @choices.size > 0
    and (every choice in @choices {
      @terms.allow(choice.package, revised, species)
        and search.is_accurate(choice, actions, species, level, :gain_less_loss)
    })
    and (every package: Package {
      if @terms.allow(package, revised, species) {
        search.is_matched(package, @choices, actions, species, level, :gain_less_loss)
      }
    })
    and search.are_rising(@choices)
    and every at, each in species {
      if each is some(pooled) {
        @best_chances.get(at) is some(some(best))
          and @is_best_chance(best, pooled, revised, species)
      }
    }
}

// This isn't part of `fits`, since a scenario that was saved before chances broke ties needn't meet
// it.
pub spec fn Scenario.breaks_ties_by_chances(self, revised: Study, species: [Pooled?]) -> Bool {
  every choice in @choices {
    every rival: Package {
      if @terms.allow(rival, revised, species) {
        not search.wins_tie(rival, choice, revised.actions, species, revised.secure_at)
      }
    }
  }
}

// Whether an allowed package gives the species this chance, and none gives it more.
pub spec fn Scenario.is_best_chance(
  self,
  best: Points,
  pooled: Pooled,
  revised: Study,
  species: [Pooled?],
) -> Bool {
  (any package: Package {
    @terms.allow(package, revised, species) and shown_chance(pooled, package) == best.units
  })
    and every package: Package {
      if @terms.allow(package, revised, species) { shown_chance(pooled, package) <= best.units }
    }
}

// Whether the package is allowed and fits the budget, and no allowed rival that fits secures more
// species, or as many for less.
pub spec fn Scenario.is_best_within(
  self,
  package: Package,
  budget: Int,
  revised: Study,
  species: [Pooled?],
) -> Bool {
  (actions, level) = (revised.actions, revised.secure_at)
  (cost, count) =
    (exact_cost(actions, package), exact_count(species, level, package, :gain_less_loss))
  @terms.allow(package, revised, species) and cost <= budget and every rival: Package {
    if @terms.allow(rival, revised, species) and exact_cost(actions, rival) <= budget {
      rivals_count = exact_count(species, level, rival, :gain_less_loss)
      rivals_count < count or (rivals_count == count and exact_cost(actions, rival) >= cost)
    }
  }
}

// A scenario that's ready to save, with what it was worked out from. Only `work_out` makes one.
pub type Draft {
  pub readonly scenario: Scenario,
  pub readonly study: Study,
  pub readonly species: List<Pooled?>,
}
  claim @scenario.fits(@scenario.terms.applied_to(@study), @species)
  claim @scenario.breaks_ties_by_chances(@scenario.terms.applied_to(@study), @species)

// Fails if the terms aren't valid, or allow no package.
pub fn work_out(title: Name, sent: Terms, study: Study, species: [Pooled?]) -> Draft {
  claim if succeeds {
    result.scenario.title == title
      and result.scenario.terms.are_as_sent(sent, study)
      and result.study == study
      and result.species == species
  }

  // Valid terms are only called impossible if they are.
  claim if sent.spelled_as(study) returns terms {
    succeeds == any package: Package { terms.allow(package, terms.applied_to(study), species) }
  }

  terms = sent.spelled_as(study)
  revised = terms.applied_to(study)
  allowed = terms.allowed_packages(revised, species)
  if allowed.is_empty() {
    fail error.conflict("No package meets all of these terms.", code: "impossible")
  }

  scenario = Scenario {
    title,
    terms,
    choices: search.frontier_among(allowed, revised.actions, species, revised.secure_at),
    best_chances: ceiling.best_chances(allowed, revised.actions, species),
  }

  Draft { scenario, study, species }
}
