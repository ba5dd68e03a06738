import ./filming
import ./samples
import ./search

test "the patches that stay to the end are the search's layout" (
  seed: u64,
  limit: u16,
  seconds: u8,
) {
  puzzle = samples.scraps(seed)
  run = search.solve(puzzle, Int(limit))
  stays = filming.make(puzzle, run, 1s * (Int(seconds) + 1), 1s).stays()
  expect stays.filter(stay => stay.removed is none).map(stay => stay.choice) == run.layout
}
