import ./helpers { a_line, a_plan, a_route, port_town, small_town }

test "a small town's budget is the one worked out by hand" {
  budget = Budget.of_plan(small_town())

  // A weekday has 36 × 45 + 21 × 66 minutes of trips and rests and 422 of waiting, and the pair
  // saves 140. A Sunday has 20 × 55 + 95. That's 3,288 × 254 + 1,195 × 59, and then 12% of that.
  // The kilometers are (39 × 12.5 + 18 × 10) × 254 + 20 × 10 × 59 = 181,345, plus 5%.
  expect budget.charges.map(charge => charge.quantity) == [15_095, 1_812, 190_413, 190_413, 9, 1]
  expect budget.charges.map(charge => charge.amount())
    == [1_434_025, 172_140, 1_999_337, 799_735, 3_780_000, 420_000]
  expect (budget.paid_hours, budget.overhead, budget.total) == (16_907, 688_419, 9_293_656)
}

test "a port town's budget, at its own prices, is the one worked out by hand" {
  budget = Budget.of_plan(port_town())

  // A weekday has 21 × (44 + 53) minutes of trips and rests and 204 of waiting, and the pair saves
  // 155. A Saturday has 14 × 71 + 44, and a Sunday 14 × 58 + 386.
  // The minutes are 2,086 × 250 + 1,038 × 52 + 1,198 × 63 = 650,950, and then 17% of that.
  // The kilometers are 21 × 28 × 250 + 14 × 11.3 × 52 + 14 × 16.7 × 63 = 169,955.8, plus 9%.
  expect budget.charges.map(charge => charge.quantity) == [10_850, 1_845, 185_253, 185_253, 10, 4]
  expect budget.charges.map(charge => charge.amount())
    == [1_339_433, 227_765, 2_421_257, 613_187, 5_150_005, 2_060_002]
  expect (budget.paid_hours, budget.overhead, budget.total) == (12_695, 1_535_515, 13_347_164)
}

test "a holiday takes a day from the weekdays and gives it to the Sundays" {
  var plan = small_town()
  plan.assumptions.holidays += 1
  expect Budget.of_plan(plan).charges[0].quantity == (3_288 * 253 + 1_195 * 60).ceil_div(60)
}

// Each of its two trips takes an hour, with its rest.
test "a driver is paid to finish a trip and its rest after the period ends" {
  plan = a_plan([(a_route("N", "Centro", "Norte"), [a_line("06:00-07:30", 54, 60)])])
  expect Budget.of_plan(plan).charges[0].quantity == 120 * 254 / 60
}

test "an empty plan costs nothing" { expect Budget.of_plan(Plan("Empty")).total == 0 }
