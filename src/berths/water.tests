import ./samples { calm_port, cargo_of, coaster, drafts_of, tide_of }

fn with_tide(heights: [(Minutes, Height)]) -> Scenario {
  Scenario { ..calm_port([]), tide: tide_of(heights) }
}

test "exactly enough water is enough, and a millimetre less isn't" {
  expect first_shortfall(calm_port([]), coaster(), 0, 6.5, 0, 100) is none
  expect first_shortfall(calm_port([]), coaster(), 0, 6.499, 0, 100) == 99
}

test "a low tide midway through loading is found, though both ends of the stay are safe" {
  port = with_tide([(0, 2), (49, 2), (50, -1), (51, 2), (100, 2)])
  expect first_shortfall(port, coaster(), 0, 6, 0, 100) == 49
}

test "a low tide is harmless while the ship is still light" {
  port = with_tide([(0, 0), (100, 3)])
  expect first_shortfall(port, coaster(), 0, 4.6, 0, 100) is none

  unloading = Vessel { ..coaster(), cargo: cargo_of([(0, 1000), (100, 0)]) }
  expect first_shortfall(port, unloading, 0, 4.6, 0, 100) == 0
}

test "the deepest draft may come midway through the cargo work, or midway down the table" {
  topped_up = Vessel { ..coaster(), cargo: cargo_of([(0, 0), (30, 1000), (100, 0)]) }
  expect deepest_draft(topped_up, 0, 100) == 6

  trimmed = Vessel { ..coaster(), drafts: drafts_of([(0, 4), (505, 7), (1000, 6)]) }
  expect deepest_draft(trimmed, 50, 51) == 7
}

test "a ship that stays on keeps its last cargo" {
  port = with_tide([(0, 1), (200, 1), (300, 0)])
  expect first_shortfall(port, coaster(), 0, 6, 0, 300) == 250
}

test "a stay of 8,000 years takes no time to check" {
  // Hourly predictions for all of it would take a gigabyte, and a curve is level beyond its end.
  port = with_tide([(0, 0), (5_000_000, 0)])
  expect first_shortfall(port, coaster(), 0, 6.5, 0, 4_200_000_000) is none
}

test "a draft table is never extended" {
  expect knows_draft(coaster())
  expect not knows_draft(Vessel { ..coaster(), drafts: drafts_of([(0, 4), (999.999, 6)]) })
  expect not knows_draft(Vessel { ..coaster(), drafts: drafts_of([(0.001, 4), (1000, 6)]) })
}
