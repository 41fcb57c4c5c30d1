import ./repertoire

test "every dare can be met" {
  expect met_by(Dance { size: 14, figures: [:along] }) == [:seven]
  expect met_by(Dance { size: 8, figures: [:corners, :partners, :chain] }) == [:errand]
  expect met_by(Dance { size: 8, figures: [:partners, :along, :star], left_footed: 7 })
    == [:accident]
  expect met_by(Dance { size: 8, figures: [:mirror, :ends, :cast], left_footed: 0 })
    == [:long_night]
  expect met_by(Dance { size: 16, figures: [:along, :corners, :star], left_footed: 0 }) == [:dawn]
  expect met_by(Dance { size: 8, figures: [:cast, :mirror, :cast, :ends], left_footed: 7 })
    .has(:impostors)
}

test "near misses and ready-made dances meet none" {
  expect met_by(Dance { size: 8, figures: [] }).is_empty()
  expect met_by(Dance { size: 8, figures: [:cross, :cross] }).is_empty()

  // 49 rounds
  expect met_by(Dance { size: 8, figures: [:chain, :cast], left_footed: 0 }).is_empty()

  // 390 rounds, and then 50 with too many guests
  expect met_by(Dance { size: 16, figures: [:chain, :cast], left_footed: 0 }).is_empty()
  expect not met_by(Dance { size: 16, figures: [:cross, :along, :cast], left_footed: 0 })
    .has(:long_night)
  for piece in repertoire.pieces { expect met_by(piece.sheet.dance()).is_empty() }
}
