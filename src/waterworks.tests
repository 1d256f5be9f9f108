test "the pump stops above the intake, and waits for the well even in full sun" {
  var works = Waterworks { well: 61 * centimeter }
  expect works.run_pump(100) == 10 * liter

  var minutes = 0
  while works.run_pump(100) == 0 {
    _ = works.seep(200)
    minutes += 1
  }

  // The drawdown falls from 240 cm to 210 cm, which takes 720 * ln(240 / 210) = 96.1 minutes.
  expect minutes == 97
}

test "the pump follows the sun, and doesn't overfill the tank" {
  var works = Waterworks { tank: 4970 * liter }
  expect works.run_pump(14) == 0
  expect works.run_pump(15) == 3 * liter
  expect works.run_pump(100) == 20 * liter
  expect works.run_pump(100) == 7 * liter
  expect works.pump(100) is :tank_full
}

test "the trough stops at the reserve, which the household can still draw" {
  var works = Waterworks { tank: 510 * liter }
  expect works.fill_trough(999 * liter) == 10 * liter
  expect works.draw_for_household(40 * liter) == 40 * liter
  expect works.fill_trough(999 * liter) == 0
  expect works.draw_for_household(999 * liter) == 460 * liter
}

test "the trough doesn't overflow, or give more than it holds" {
  var works = Waterworks { trough: 395 * liter }
  expect works.fill_trough(999 * liter) == 5 * liter
  expect works.drink(999 * liter) == 400 * liter
}
