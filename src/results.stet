// What closing works out. It's saved, so a study's results stay as they were first shown.
import ./action_sets { Package, is_possible }
import ./means { Mean }
import ./pooling { Pooled, answered, own_gain }
import ./search { Choice }
import ./securing { Rule }
import ./sheet { Estimate, Sheet }
import ./study { Study }

pub data Results {
  closed_at: Moment,
  experts: Int,            // How many sent estimates.
  species: List<Pooled?>,  // By the species' position. It's none if everyone skipped it.
  choices: List<Choice>,   // Cheapest first.

  // The default is for results that were saved before there was a second rule.
  rule: Rule = :best_action_only,
}

// What an expert said of a species with no help, or none if they skipped it.
spec fn own_baseline(sheet: Sheet, species: Int) -> Int? {
  if sheet.estimates.get(species) is some(some(estimate)) { estimate.baseline } else { none }
}

// What an expert said an action would add to that, or none if they skipped either.
spec fn own_improvement(sheet: Sheet, species: Int, action: Int) -> Int? {
  if sheet.estimates.get(species) is some(some(estimate))
      and estimate.with_action.get(action) is some(some(chance)) {
    chance - estimate.baseline
  } else {
    none
  }
}

spec fn is_mean(mean: Mean?, total: Int, count: Int) -> Bool {
  if mean is some(given) { given.total == total and given.count == count } else { count == 0 }
}

// Whether each figure is the mean over just the experts who gave it, and is none if nobody did.
spec fn is_pooled(pooled: Pooled?, sheets: [Sheet], species: Int, action_count: Int) -> Bool {
  is_mean(
    pooled?.baseline,
    total: sheets.sum(sheet => own_baseline(sheet, species) else 0),
    count: sheets.count(sheet => own_baseline(sheet, species) is not none),
  )
    and if pooled is some(Pooled { improvements, .. }) {
      improvements.size == action_count and every action, improvement in improvements {
        is_mean(
          improvement,
          total: sheets.sum(sheet => own_improvement(sheet, species, action) else 0),
          count: sheets.count(sheet => own_improvement(sheet, species, action) is not none),
        )
      }
    }
}

pub spec fn Results.is_pooled_from(self, study: Study, sheets: [Sheet]) -> Bool {
  @experts == sheets.size
    and @species.size == study.species.size
    and every at, pooled in @species { is_pooled(pooled, sheets, at, study.actions.size) }
}

// Whether these have a place for each of the study's species and actions, and the packages are the
// best for the pooled figures.
pub spec fn Results.fits(self, study: Study) -> Bool {
  @species.size == study.species.size
    and (every each in @species {
      if each is some(pooled) { pooled.improvements.size == study.actions.size }
    })
    and search.is_frontier(@choices, study.actions, @species, study.secure_at, @rule)
}

// This isn't part of `fits`, since results that were saved before chances broke ties needn't meet
// it.
pub spec fn Results.breaks_ties_by_chances(self, study: Study) -> Bool {
  every choice in @choices {
    every rival: Package {
      if is_possible(study.actions, rival) {
        not search.wins_tie(rival, choice, study.actions, @species, study.secure_at)
      }
    }
  }
}

pub fn work_out(study: Study, sheets: [Sheet], now: Moment) -> Results {
  claim result.is_pooled_from(study, sheets)
  claim result.fits(study) and result.breaks_ties_by_chances(study)
  claim result.closed_at == now and result.rule == :gain_less_loss

  species = List.filled_by(study.species.size, at => pool_species(sheets, at, study.actions.size))
  choices = search.frontier(study.actions, species, study.secure_at)
  Results { closed_at: now, experts: sheets.size, species, choices, rule: :gain_less_loss }
}

fn pool_species(sheets: [Sheet], species: Int, action_count: Size) -> Pooled? {
  claim is_pooled(result, sheets, species, action_count)

  pooling.pool(estimates_of(sheets, species), action_count)
}

fn estimates_of(sheets: [Sheet], species: Int) -> List<Estimate> {
  claim result.size == sheets.count(sheet => own_baseline(sheet, species) is not none)
  claim result.sum(estimate => estimate.baseline)
    == sheets.sum(sheet => own_baseline(sheet, species) else 0)
  claim every action: Int {
    result.count(estimate => answered(estimate, action))
      == sheets.count(sheet => own_improvement(sheet, species, action) is not none)
  }

  claim every action: Int {
    result.sum(estimate => own_gain(estimate, action))
      == sheets.sum(sheet => own_improvement(sheet, species, action) else 0)
  }

  sheets.filter_map(sheet => sheet.estimates[species])
}
