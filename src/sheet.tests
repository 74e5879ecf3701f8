import ./names { Alike, distinct, study_of }

test "sending back what was read changes nothing, however alike the study's names are" (
  first: Alike,
  others: [Alike],
  figures: [[Percent?; 6]?; 6],
) {
  study = study_of(distinct(first, others))
  size = study.species.size
  estimates = figures[..size].map(row => {
    row.map(chances => Estimate { baseline: 10, with_action: copy chances[..size] })
  })

  expect from_entries(study, Sheet { estimates }.to_entries(study)) == Sheet { estimates }
}
