// What saving a scenario works out. It's made from a closed study's pooled figures, and never sees
// the estimates.
import error
import ./ceiling
import ./pooling { Points, Pooled }
import ./search { Choice }
import ./study { Name, Study }
import ./terms { Terms }

pub data Scenario {
  title: Name,
  terms: Terms,                 // In the study's spelling.
  choices: List<Choice>,        // The best of the allowed packages, cheapest first.
  best_chances: List<Points?>,  // By the species' position. It's none if everyone skipped it.
}

// A scenario that's ready to save, with what it was worked out from. Only `work_out` makes one.
pub type Draft {
  pub readonly scenario: Scenario,
  pub readonly study: Study,
  pub readonly species: List<Pooled?>,
}

// Fails if the terms aren't valid, or allow no package.
pub fn work_out(title: Name, sent: Terms, study: Study, species: [Pooled?]) -> Draft {
  terms = sent.spelled_as(study)
  revised = terms.applied_to(study)
  allowed = terms.allowed_packages(revised, species)
  if allowed.is_empty() {
    fail error.conflict("No package meets all of these terms.", code: "impossible")
  }

  scenario = Scenario {
    title,
    terms,
    choices: search.frontier_among(allowed, revised.actions, species, revised.secure_at),
    best_chances: ceiling.best_chances(allowed, revised.actions, species),
  }

  Draft { scenario, study, species }
}
