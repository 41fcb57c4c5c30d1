import ./repertoire

test "every dare can be met" {
  expect met_by(Dance { size: 14, figures: [:along] }, :hill) == [:seven]
  expect met_by(Dance { size: 8, figures: [:corners, :partners, :chain] }, :hill) == [:errand]
  expect met_by(Dance { size: 8, figures: [:partners, :along, :star], left_footed: 7 }, :hill)
    == [:accident]
  expect met_by(Dance { size: 8, figures: [:mirror, :ends, :cast], left_footed: 0 }, :hill)
    == [:long_night]
  expect met_by(Dance { size: 16, figures: [:along, :corners, :star], left_footed: 0 }, :hill)
    == [:dawn]
  expect met_by(Dance { size: 8, figures: [:cast, :mirror, :cast, :ends], left_footed: 7 }, :hill)
    .has(:impostors)
}

test "near misses and ready-made dances meet none" {
  expect met_by(Dance { size: 8, figures: [] }, :hill).is_empty()
  expect met_by(Dance { size: 8, figures: [:cross, :cross] }, :hill).is_empty()

  // 49 rounds
  expect met_by(Dance { size: 8, figures: [:chain, :cast], left_footed: 0 }, :hill).is_empty()

  // 390 rounds, and then 50 with too many guests
  expect met_by(Dance { size: 16, figures: [:chain, :cast], left_footed: 0 }, :hill).is_empty()
  expect not met_by(Dance { size: 16, figures: [:cross, :along, :cast], left_footed: 0 }, :hill)
    .has(:long_night)
  for piece in repertoire.pieces {
    expect met_by(piece.sheet.dance(), piece.sheet.tune).is_empty()
  }
}

test "guests who share a note can be the impostors" {
  swap = Dance { size: 8, figures: [:partners] }
  expect met_by(swap, :twinkle) == [:impostors] and met_by(swap, :bells).is_empty()
  expect met_by(Dance { size: 8, figures: [:cross] }, :twinkle).is_empty()
}
