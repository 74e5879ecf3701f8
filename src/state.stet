// The stored data, and the rules that every change to it has to follow.
import error
import server/private_rows { Private }
import server/saved_state { Tx }
import server/store
import ./results { Results }
import ./scenario { Scenario }
import ./sheet { Sheet }
import ./study { Study }

// The owner is the manager who created the study. Experts are the ecologists who estimate.
pub type Role = owner | manager | expert

pub data SeatIndexes { member: store.Index<Text>, owner: store.Index<Text> }

pub SeatIndexes is store.Indexes<(Text, Text), Role> {
  fn add_keys(edit self, key: (Text, Text), role: Role) {
    @member.add(key.1)
    if role == :owner { @owner.add(key.1) }
  }
}

pub type State {
  // By id. Each row's owner is the study itself, since several people share it.
  pub studies: store.Table<Text, Private<Study>> = store.Table(),

  // Who takes part in each study, by study and member.
  pub seats: store.Table<(Text, Text), Role, store.InMemory, SeatIndexes> = store.Table(),

  // By study and expert. Each row's owner is its expert.
  pub sheets: store.Table<(Text, Text), Private<Sheet>> = store.Table(),

  // By study, which also owns the row. A study is closed once it has one.
  pub results: store.Table<Text, Private<Results>> = store.Table(),

  // By study, which also owns the row, and the scenario's id.
  pub scenarios: store.Table<(Text, Text), Private<Scenario>> = store.Table(),
}

pub State is store.Tables

pub const database = saved_state.Database<State>.new()

pub State is saved_state.Stored {
  keeps_members = true

  fn rules(before: State, after: State, edit tx: Tx) {
    // A new table won't compile until it's listed here.
    State { studies, seats, sheets, results, scenarios } = after

    is_unedited = studies.all_changes(before.studies, (_, was, now) => was is none or now is none)
    kept_is_unedited = tx.keeps_rule("a study is never edited", is_unedited)
    proved require kept_is_unedited

    deleted_whole = studies.all_changes(before.studies, (study_id, _, now) => {
      now is not none
        or (before.seats.get((study_id, tx.user_id)) == :owner
          and seats.count_under(study_id) == 0
          and not results.has(study_id)
          and scenarios.count_under(study_id) == 0)
    })

    kept_deleted_whole =
      tx.keeps_rule("only its owner deletes a study, and all of it goes", deleted_whole)
    proved require kept_deleted_whole

    seated_by_manager = seats.all_changes(before.seats, ((study_id, _), _, _) => {
      before.is_managed_by(study_id, tx.user_id) or not before.studies.has(study_id)
    })

    kept_seated_by_manager =
      tx.keeps_rule("only a study's managers choose who takes part", seated_by_manager)
    proved require kept_seated_by_manager

    roles_are_fixed = seats.all_changes(before.seats, ((study_id, _), was, now) => {
      was == now or match (was, now) {
        (none, some(:owner)) => not before.studies.has(study_id)
        (some(:owner), none) => not studies.has(study_id)
        _ => was is none or now is none
      }
    })

    kept_roles_are_fixed =
      tx.keeps_rule("a study keeps its owner, and a seat keeps its role", roles_are_fixed)
    proved require kept_roles_are_fixed

    by_own_expert = sheets.all_changes(before.sheets, ((study_id, expert_id), _, sheet) => {
      role = seats.get((study_id, expert_id))
      match sheet {
        some(row) => expert_id == tx.user_id and row.owner == expert_id and role == :expert
        none => expert_id == tx.user_id or role is none
      }
    })

    kept_by_own_expert =
      tx.keeps_rule("only an expert changes their estimates, while they have a seat", by_own_expert)
    proved require kept_by_own_expert

    no_sheet_left = seats.all_changes(before.seats, (key, was, now) => {
      was != :expert or now == :expert or not sheets.has(key)
    })

    kept_no_sheet_left = tx.keeps_rule("an expert's estimates go with their seat", no_sheet_left)
    proved require kept_no_sheet_left

    closed_by_manager = results.all_changes(before.results, (study_id, _, _) => {
      before.is_managed_by(study_id, tx.user_id)
    })

    kept_closed_by_manager = tx.keeps_rule("only a study's managers close it", closed_by_manager)
    proved require kept_closed_by_manager

    stays_closed = results.all_changes(before.results, (study_id, was, _) => {
      was is none or not studies.has(study_id)
    }) and sheets.all_changes(before.sheets, ((study_id, _), _, _) => not results.has(study_id))

    kept_stays_closed =
      tx.keeps_rule("a closed study's estimates and results never change", stays_closed)
    proved require kept_stays_closed

    planned_by_manager = scenarios.all_changes(before.scenarios, ((study_id, _), _, now) => {
      before.is_managed_by(study_id, tx.user_id) and (now is none or results.has(study_id))
    })

    kept_planned_by_manager = tx.keeps_rule(
      "only a study's managers save or delete its scenarios, and only once it's closed",
      planned_by_manager,
    )
    proved require kept_planned_by_manager

    scenarios_are_fixed =
      scenarios.all_changes(before.scenarios, (_, was, now) => was is none or now is none)
    kept_scenarios_are_fixed = tx.keeps_rule("a scenario is never edited", scenarios_are_fixed)
    proved require kept_scenarios_are_fixed

    // A request may run into these three quotas, so they're checked and not proved.
    has_room = seats.all_changes(before.seats, ((study_id, _), _, role) => {
      role is none or seats.count_under(study_id) <= 100
    })

    tx.guard_rule(
      "a study has at most 100 people",
      has_room,
      message: "This study already has 100 people.",
    )

    owned = seats.count_by(it => it.owner, tx.user_id)
    tx.guard_rule(
      "a member owns at most 100 studies",
      owned <= 100 or owned <= before.seats.count_by(it => it.owner, tx.user_id),
      message: "You already own 100 studies. Delete one first.",
    )

    has_room_to_plan = scenarios.all_changes(before.scenarios, ((study_id, _), _, now) => {
      now is none or scenarios.count_under(study_id) <= 20
    })

    tx.guard_rule(
      "a study has at most 20 scenarios",
      has_room_to_plan,
      message: "This study already has 20 scenarios. Delete one first.",
    )

    // These are proved for every route, and aren't checked as the server runs.
    if not tx.skips_proof {
      proved require if before.has_distinct_names() { after.has_distinct_names() }
      proved require if before.has_only_true_results() { after.has_only_true_results() }
      proved require if before.has_only_true_scenarios() { after.has_only_true_scenarios() }
      proved require after.has_visible_names_if_created_since(before)
      proved require after.counts_harm_if_closed_since(before)
      proved require after.breaks_ties_by_chances_since(before)
    }
  }
}

spec fn State.has_distinct_names(self) -> Bool {
  every id: Text {
    if inside(@studies.row(id)) is some(study) { study.has_distinct_names() }
  }
}

spec fn State.has_only_true_results(self) -> Bool {
  every id: Text {
    if @results.row(id) is not none { @has_true_results(id) }
  }
}

// Whether each scenario has the best packages for its terms, by its own study's pooled figures.
spec fn State.has_only_true_scenarios(self) -> Bool {
  every key: (Text, Text) {
    if inside(@scenarios.row(key)) is some(scenario) {
      inside(@studies.row(key.0)) is some(study)
        and inside(@results.row(key.0)) is some(saved)
        and scenario.fits(scenario.terms.applied_to(study), saved.species)
    }
  }
}

// An older study may have a name that shows nothing.
spec fn State.has_visible_names_if_created_since(self, before: State) -> Bool {
  every id: Text {
    if before.studies.row(id) is none and inside(@studies.row(id)) is some(study) {
      study.has_visible_names()
    }
  }
}

// The old rule is only for studies that were already closed under it.
spec fn State.counts_harm_if_closed_since(self, before: State) -> Bool {
  every id: Text {
    if before.results.row(id) is none and inside(@results.row(id)) is some(saved) {
      saved.rule == :gain_less_loss
    }
  }
}

// Earlier results and scenarios keep their packages, in which a tie went by the order of the list.
spec fn State.breaks_ties_by_chances_since(self, before: State) -> Bool {
  (every id: Text {
    if before.results.row(id) is none and inside(@results.row(id)) is some(saved) {
      inside(@studies.row(id)) is some(study) and saved.breaks_ties_by_chances(study)
    }
  })
    and every key: (Text, Text) {
      if before.scenarios.row(key) is none and inside(@scenarios.row(key)) is some(scenario) {
        inside(@studies.row(key.0)) is some(study)
          and inside(@results.row(key.0)) is some(saved)
          and scenario.breaks_ties_by_chances(scenario.terms.applied_to(study), saved.species)
      }
    }
}

pub proof fn new_state_is_valid() {
  claim State {}.has_distinct_names() and State {}.has_only_true_results()
  claim State {}.has_only_true_scenarios()
}

// What's in a row. This never runs, so it opens nothing to anyone.
pub spec fn inside<T: Copy>(row: Private<T>?) -> T? {
  stored = try row
  stored.read(private_rows.read_as(stored.owner))
}

// Whether `keys` has each of the study's sheets once, and `sheets` is what's in them.
pub spec fn State.are_all_sheets(
  self,
  study_id: Text,
  keys: [(Text, Text)],
  sheets: [Sheet],
) -> Bool {
  keys.all_distinct(key => key)
    and (every key: (Text, Text) {
      keys.has(key) == (key.0 == study_id and @sheets.row(key) is not none)
    })
    and sheets.size == keys.size
    and every at, key in keys { inside(@sheets.row(key)) == sheets[at] }
}

// Whether the study's results are pooled from all of its sheets, and have the best packages.
pub spec fn State.has_true_results(self, study_id: Text) -> Bool {
  inside(@studies.row(study_id)) is some(study)
    and inside(@results.row(study_id)) is some(saved)
    and saved.fits(study)
    and any keys: List<(Text, Text)> {
      any sheets: List<Sheet> {
        @are_all_sheets(study_id, keys, sheets) and saved.is_pooled_from(study, sheets)
      }
    }
}

pub fn State.is_closed(self, study_id: Str) -> Bool { @results.has(study_id) }

pub fn State.require_open(self, study_id: Str) {
  if @is_closed(study_id) { fail error.conflict("This study is closed.", code: "closed") }
}

pub fn State.owner_of(self, study_id: Str) -> Text {
  for seat in @seats.all().under(study_id) {
    if seat.value() == :owner { return seat.key().1 }
  }

  panic("every study has an owner")
}

pub fn State.remove_study(edit self, study_id: Str) {
  claim if (old self).has_only_true_results() { @has_only_true_results() }

  // A new table won't compile until it's listed here.
  State { studies: _, seats: _, sheets: _, results: _, scenarios: _ } = self

  spec before = self
  @studies.remove(study_id)
  _ = @seats.remove_range(:under(study_id))
  _ = @sheets.remove_range(:under(study_id))
  @results.remove(study_id)
  _ = @scenarios.remove_range(:under(study_id))
  prove every id: Text {
    if id != study_id and before.has_true_results(id) { @has_true_results(id) }
  } by {
    prove every keys: List<(Text, Text)> {
      every sheets: List<Sheet> {
        if before.are_all_sheets(id, keys, sheets) { @are_all_sheets(id, keys, sheets) }
      }
    }
  }
}

fn State.is_managed_by(self, study_id: Str, member_id: Str) -> Bool {
  @seats.get((study_id, member_id)) is some(:owner | :manager)
}
