import test_tabs { css }
import ../page { open_scenarios }
import ../rules/helpers { a_change, a_line, a_plan, a_route }
import ../rules/scenario { Scenario }

with test_tabs

test "each kind of day is drawn before and after, on a scale that has room for both" {
  // With rest, a trip takes an hour. Saturday's last bus is out until 04:30 on Sunday.
  lines = [a_line("06:00-08:00", 54, 60), a_line("03:30-04:00", 54, 60, day: :saturday)]
  var plan = a_plan([(a_route("A", "Centro", "Sur"), lines)])
  plan.put_scenario(Scenario {
    name: "Swap",
    changes: [a_change(:more_often(30), hours: "07:00-08:00"), a_change(:stop, day: :saturday)],
  })

  tab = open_scenarios(plan)
  expect tab.texts(css("figcaption")) == [
    "Weekdays Peak: 1 before, 2 after",
    "Saturdays Peak: 1 before, 0 after",
    "Sundays Peak: 1 before, 0 after",
  ]

  // Down is fewer buses, so 2 is none.
  expect tab.attribute(css("figure:first-of-type svg"), "viewBox") == "0 0 1440 2"
  expect tab.attribute(css("figure:first-of-type .before"), "points")
    == "0,2 0,2 120,2 120,1 240,1 240,2 1440,2 1440,2"
  expect tab.attribute(css("figure:first-of-type .after"), "points")
    == "0,2 120,2 120,1 210,1 210,0 240,0 240,1 270,1 270,2 1440,2"
  expect tab.attribute(css("figure:last-of-type .before"), "points")
    == "0,2 0,1 30,1 30,2 1440,2 1440,2"
  expect tab.attribute(css("figure:last-of-type .after"), "points") == "0,2 1440,2"
}
