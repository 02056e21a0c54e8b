import ./helpers { a_line, a_plan, a_route, port_town, small_town }

test "a small town's budget is the one worked out by hand" {
  budget = Budget.of_plan(small_town())

  // The hours are (9 × 3 + 4 × 7) × 254 + 2 × 10 × 59, and then 12% of that.
  // The kilometers are (39 × 12.5 + 18 × 10) × 254 + 20 × 10 × 59 = 181,345, plus 5%.
  expect budget.charges.map(charge => charge.quantity) == [15_150, 1_818, 190_413, 190_413, 9, 1]
  expect budget.charges.map(charge => charge.amount())
    == [1_439_250, 172_710, 1_999_337, 799_735, 3_780_000, 420_000]
  expect (budget.paid_hours, budget.overhead, budget.total) == (16_968, 688_883, 9_299_915)
}

test "a port town's budget, at its own prices, is the one worked out by hand" {
  budget = Budget.of_plan(port_town())

  // The minutes are 10 × 205 × 250 + 3 × 330 × 52 + 2 × 600 × 63 = 639,580, and then 17% of that.
  // The kilometers are 21 × 28 × 250 + 14 × 11.3 × 52 + 14 × 16.7 × 63 = 169,955.8, plus 9%.
  expect budget.charges.map(charge => charge.quantity) == [10_660, 1_813, 185_253, 185_253, 10, 4]
  expect budget.charges.map(charge => charge.amount())
    == [1_315_977, 223_815, 2_421_257, 613_187, 5_150_005, 2_060_002]
  expect (budget.paid_hours, budget.overhead, budget.total) == (12_473, 1_531_952, 13_316_195)
}

test "a holiday takes a day from the weekdays and gives it to the Sundays" {
  var plan = small_town()
  plan.assumptions.holidays += 1
  expect Budget.of_plan(plan).charges[0].quantity == 15_150 - 55 + 20
}

// Each of its two trips takes an hour, with its rest.
test "a driver is paid to finish a trip and its rest after the period ends" {
  plan = a_plan([(a_route("N", "Centro", "Norte"), [a_line("06:00-07:30", 54, 60)])])
  expect Budget.of_plan(plan).charges[0].quantity == 120 * 254 / 60
}

test "an empty plan costs nothing" { expect Budget.of_plan(Plan("Empty")).total == 0 }
