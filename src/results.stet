// What closing works out. It's saved, so a study's results stay as they were first shown.
import ./pooling { Pooled }
import ./search { Choice }
import ./sheet { Sheet }
import ./study { Study }

pub data Results {
  closed_at: Moment,
  experts: Int,            // How many sent estimates.
  species: List<Pooled?>,  // By the species' position. It's none if everyone skipped it.
  choices: List<Choice>,   // Cheapest first.
}

pub fn work_out(study: Study, sheets: [Sheet], now: Moment) -> Results {
  species = List.filled_by(study.species.size, at => {
    pooling.pool(sheets.filter_map(sheet => sheet.estimates[at]), study.actions.size)
  })

  choices = search.frontier(study.actions, species, study.secure_at)
  Results { closed_at: now, experts: sheets.size, species, choices }
}
