import test_tabs { BrowserTab, css, open_tab, role }
import ../page { open_with, small_town_totals, totals }
import ../rules/helpers { a_plan, a_route, small_town }
import ../rules/plan { Plan }

with test_tabs

fn add_route(tab: BrowserTab, name: Str) {
  tab.click("Add a route")
  tab.type("One terminal", "Catedral")
  tab.type("The other terminal", "Estadio")
  tab.type("Number or short name", name)
  tab.type("Kilometers, there and back", "7.5")
  tab.click("Save route")
}

test "an empty plan leads through a first route to its first line" {
  tab = open_with(Plan("Empty"))
  expect tab.is_visible("Start with a route") and totals(tab) == ["0", "0", "0", "$0"]
  add_route(tab, "7")
  tab.click("Morning")
  tab.type("Round trip, in minutes", "30")
  tab.click("Save line")
  expect totals(tab)[..3] == ["4", "3,344", "36,005"]
}

test "a name that's blank or taken is refused" {
  tab = open_with(small_town())
  add_route(tab, "  ")
  expect tab.is_visible("A route needs a name and two terminals.")
  tab.type("Number or short name", "n")
  tab.click("Save route")
  expect tab.is_visible("Another route is already called n.")
}

test "a terminal that's blank, or only an accent, is refused" {
  tab = open_with(small_town())
  tab.click("Change route S")
  tab.type(each("One terminal", "The other terminal"), each(" ", "\u{301}"))
  tab.press_in("Number or short name", "enter")
  expect tab.is_visible("A route needs a name and two terminals.")
}

test "moving a terminal parts a pair, and picking the shared one joins it again" {
  tab = open_with(small_town())
  tab.click("Change route S")
  tab.type("One terminal", "Estadio")
  tab.click("Save route")
  expect totals(tab)[0] == "10"
  tab.click("Change route S")
  tab.type("One terminal", "cen")
  tab.click(role(:option, "Centro"))
  tab.click("Save route")
  expect totals(tab) == small_town_totals
}

test "a terminal with an ñ is offered to someone who types an n" {
  tab = open_with(a_plan([(a_route("A", "La Peña", "Sur"), [])]))
  tab.click("Add a route")
  tab.type("One terminal", each("pena", "PEÑ"))
  expect tab.texts(css("[role=listbox] [role=option]")) == ["La Peña"]
}

test "a route is removed with its lines of every day" {
  tab = open_with(small_town())
  tab.click("Remove route S")
  expect tab.is_visible("Removed route S and its 2 lines.") and tab.count(css(".route")) == 1
  tab.click("Undo that")
  expect totals(tab) == small_town_totals
}

test "a route that another tab has removed can't be saved" {
  tab = open_with(small_town())
  tab.click("Change route S")
  open_tab("/").click("Remove route S")
  tab.click("Save route")
  expect tab.is_visible("This was changed in another tab. Cancel, and start again.")
}

test "an open form doesn't undo what another tab has done to its route" {
  tab = open_with(small_town())
  tab.click("Change route S")
  other = open_tab("/")
  other.click("Change route S")
  other.type("Kilometers, there and back", "33")
  other.click("Save route")
  tab.type("Number or short name", "S2")
  tab.click("Save route")
  expect other.texts(css(".about small")) == ["12.5 km there and back", "33.0 km there and back"]
  expect tab.is_visible("This was changed in another tab. Cancel, and start again.")
}
