// The Routes field, in What if? and in a scenario's form.
import random
import test_tabs { BrowserTab, css, open_tab, role }
import ../page { open_scenarios, saved_plan, totals }
import ../rules/budget { Budget }
import ../rules/example { example_plan }
import ../rules/helpers { a_change }
import ../rules/plan { Plan }
import ../rules/scenario { Scenario }
import ../rules/stages { plan_after }
import ../wording

with test_tabs

const request = "Choose a route from the list, or clear the text in Routes."

fn ask() -> BrowserTab {
  tab = open_tab("/")
  tab.click("What if?")
  tab
}

// The form is for More often, every 10 minutes, on routes that are yet to be chosen.
fn add_a_change() -> BrowserTab {
  var plan = example_plan()
  plan.put_scenario(Scenario { name: "Package" })
  tab = open_scenarios(plan)
  for step in ["Add a change", "All routes"] { tab.click(step) }

  tab
}

fn chips(tab: BrowserTab) -> List<Text> {
  tab.texts(css(".routes .chip")).map(chip => chip.replace("×", "").trim())
}

fn answer(tab: BrowserTab) -> List<Text> { tab.texts(css(".answer h3")) }

fn every_ten_minutes(routes: List<Text>?) -> Plan {
  plan_after(example_plan(), [a_change(:more_often(10), day: none, routes: routes)])
}

test "leaving the field chooses the route whose name is typed there" {
  tab = ask()
  if each(true, false) {
    tab.type("Routes", "R4")
    tab.press("tab")
    expect tab.is_focused("Keep as a scenario")
  } else {
    tab.type("Routes", " r4 ")
    tab.click(css(".question"))
  }

  expect answer(tab) == ["It would take 2 more buses, and $6.53 M more a year."]
  expect chips(tab) == ["R4"] and tab.value("Routes") == ""
  expect tab.has_text(css(".answer"), "on 4 lines")
  tab.click("Put this in the plan")
  expect totals(tab) == ["29", "131,034", "1,698,219", "$54.92 M"]
  expect saved_plan(tab) == every_ten_minutes(["R4"])
  expect Budget.of_plan(saved_plan(tab)).total == 54_920_214
}

test "once one route has its ten minutes, the first screen asks about the rest, until they do too" {
  tab = ask()
  tab.type("Routes", "R4")
  tab.press("enter")
  for control in ["Put this in the plan", "Service"] { tab.click(control) }
  price = "8 more buses, and $23.37 M more a year."
  tab.click("A bus every 10 minutes on every line? It takes {price}")
  expect answer(tab) == ["It would take {price}"] and chips(tab) == []

  for control in ["Put this in the plan", "Service"] { tab.click(control) }
  expect totals(tab) == ["37", "186,211", "2,556,702", "$78.29 M"]
  expect Budget.of_plan(saved_plan(tab)).total == 78_293_050
  expect tab.count(css(".usual-question")) == 0
}

test "other text stays, and nothing is priced until it's cleared" {
  (tab, text) = (ask(), each("R99", "R"))
  tab.type("Routes", text)
  tab.press("tab")
  expect tab.value("Routes") == text and tab.is_visible(request)
  expect tab.count(css(".answer, .stats, .bars")) == 0
  tab.type("Routes", "")
  expect tab.attribute("Routes", "placeholder") == "All routes" and not tab.is_visible(request)
  expect answer(tab) == ["It would take 10 more buses, and $29.90 M more a year."]
}

test "a change is saved with a route that was typed, and not while other text is there" {
  tab = add_a_change()
  tab.type("Routes", "R1")
  tab.click(role(:option, "R1"))
  tab.type("Routes", "R99")
  for key in ["enter", "tab"] { tab.press(key) }
  expect tab.is_visible(request) and tab.is_disabled("Save change")
  tab.type("Routes", "R2")
  tab.press("tab")
  tab.click("Save change")
  expect tab.has_text(css(".change-list"), "on R1 and R2,")
  expect tab.texts(css(".adds dd")) == ["0", "+28,234", "+411,068", "+$9,422,924"]
}

// The rest tries anything in the field, and goes only by what the page then shows. Opening a page
// is slow, so each has a long walk, which is checked at every step.
const texts: List<Text> = ["R1", "R4", " r2 ", "R", "R99", "R1, R2", " ", ""]

type Step = tab | enter | backspace | remove_chip | leave_and_return

fn take_a_step(tab: BrowserTab, edit dice: random.Rng, leave_and_return: [Str]) {
  if dice.below(2) == 0 {
    tab.type("Routes", texts[dice.below(texts.size)])
    return
  }

  match Step.all[dice.below(Step.all.size)] {
    :tab => tab.press_in("Routes", "tab")
    :enter => if not tab.value("Routes").is_blank() { tab.press_in("Routes", "enter") }
    :backspace => tab.press_in("Routes", "backspace")
    :remove_chip => if chips(tab).size > 0 { tab.click(css(".chip:first-of-type .chip-remove")) }
    :leave_and_return => for control in leave_and_return { tab.press_in(control, "space") }
  }
}

test "What if? prices and adopts just the routes that it shows" {
  set_time_limit(180s)
  var dice = random.new(each(1, 2))
  tab = ask()
  for _ in 0..30 {
    take_a_step(tab, edit dice, ["Budget", "What if?"])
    has_text = not tab.value("Routes").is_blank()
    expect tab.is_visible(request) == has_text
    if has_text {
      expect tab.count(css(".answer, .stats, .bars")) == 0
      continue
    }

    shown = every_ten_minutes(if chips(tab).is_empty() { none } else { chips(tab) })
    adds = Budget.of_plan(shown).minus(Budget.of_plan(example_plan()))
    expect answer(tab) == ["It would take {wording.effect(adds)}."]
    expect tab.texts(css(".bars strong"))[3] == "+{wording.round_pesos(adds.total)}"
    tab.press_in("Put this in the plan", "enter")
    expect saved_plan(tab) == shown
    tab.press_in("Undo", "enter")
  }
}

test "a change is saved with just the routes that its form shows" {
  set_time_limit(180s)
  var dice = random.new(each(3, 4))
  tab = add_a_change()
  for _ in 0..30 {
    take_a_step(tab, edit dice, ["All routes", "All routes"])
    (has_text, shown) = (not tab.value("Routes").is_blank(), chips(tab))
    expect tab.is_visible(request) == has_text
    expect tab.is_disabled("Save change") == (has_text or shown.is_empty())
    if tab.is_disabled("Save change") { continue }
    tab.press_in("Save change", "enter")
    expect saved_plan(tab).scenarios[0].changes.map(change => change.routes) == [some(shown)]
    tab.press_in("Edit change 1", "enter")
  }
}

fn rename(tab: BrowserTab, route: Str, new_name: Str) {
  for control in ["Service", "Change route {route}"] { tab.press_in(control, "enter") }
  tab.type("Number or short name", new_name)
  for control in ["Save route", "What if?"] { tab.press_in(control, "enter") }
}

test "What if? keeps a renamed route, and still has it after Undo and Redo" {
  tab = ask()
  tab.type("Routes", "R4")
  tab.press("enter")
  rename(tab, "R4", "Palmas")
  for (name, next) in [("Palmas", "Undo"), ("R4", "Redo"), ("Palmas", "Undo")] {
    expect chips(tab) == [name]
    expect answer(tab) == ["It would take 2 more buses, and $6.53 M more a year."]
    tab.click(next)
  }
}

test "a typed name chooses its own route, and not a longer one that begins with it" {
  tab = ask()
  rename(tab, "R2", "R10")
  tab.type("Routes", "R1")
  tab.press("tab")
  expect chips(tab) == ["R1"]
  expect answer(tab) == ["It would take no extra bus, and $5.37 M more a year."]
}

test "What if? drops a removed route, and has it again after Undo" {
  tab = ask()
  tab.type("Routes", "R4")
  tab.press("enter")
  for control in ["Service", "Remove route R4", "What if?"] { tab.press_in(control, "enter") }
  expect chips(tab) == []
  expect answer(tab) == ["It would take 7 more buses, and $23.16 M more a year."]
  tab.click("Undo")
  expect chips(tab) == ["R4"]
  expect answer(tab) == ["It would take 2 more buses, and $6.53 M more a year."]
}

// No route is added or removed here, so each is known by its position.
test "What if? keeps the same routes through any renaming, Undo and Redo" {
  set_time_limit(180s)
  var dice = random.new(each(1, 2)), chosen = Set<Int>()
  tab = ask()
  rename(tab, "R5", "Norte")
  for _ in 0..24 {
    (names, at) = (saved_plan(tab).services.map(it => it.route.name), dice.below(3))
    match dice.below(5) {
      0 => {
        if chosen.size == 2 {
          for _ in 0..2 { tab.press_in("Routes", "backspace") }
          chosen.clear()
        }

        tab.type("Routes", names[at])
        tab.press("tab")
        _ = chosen.add(at)
      }
      1 => if not tab.is_disabled("Undo") { tab.press_in("Undo", "enter") }
      2 => if not tab.is_disabled("Redo") { tab.press_in("Redo", "enter") }

      // There's just one name to spare, so routes keep taking each other's.
      else => rename(tab, names[at], ["R1", "R2", "R3", "X"].filter(it => not names.has(it))[0])
    }

    now = saved_plan(tab).services.map(it => it.route.name)
    expect chips(tab) == [0, 1, 2].filter(it => chosen.has(it)).map(it => now[it])
  }
}
