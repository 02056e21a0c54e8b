import ./helpers { small_town }

test "a small town's budget is the one worked out by hand" {
  budget = Budget.of_plan(small_town())

  // The hours are (9 × 3 + 4 × 7) × 254 + 2 × 10 × 59, and then 12% of that.
  // The kilometers are (39 × 12.5 + 18 × 10) × 254 + 20 × 10 × 59 = 181,345, plus 5%.
  expect budget.charges.map(charge => charge.quantity) == [15_150, 1_818, 190_413, 190_413, 9, 1]
  expect budget.charges.map(charge => charge.amount())
    == [1_439_250, 172_710, 1_999_337, 799_735, 3_780_000, 420_000]
  expect (budget.paid_hours, budget.overhead, budget.total) == (16_968, 688_883, 9_299_915)
}

test "a holiday takes a day from the weekdays and gives it to the Sundays" {
  var plan = small_town()
  plan.assumptions.holidays += 1
  expect Budget.of_plan(plan).charges[0].quantity == 15_150 - 55 + 20
}

test "an empty plan costs nothing" { expect Budget.of_plan(Plan("Empty")).total == 0 }
