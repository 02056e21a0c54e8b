import test_tabs { BrowserTab, css, open_tab }
import ./page { open_with, saved_plan }
import ./rules/helpers { small_town }

with test_tabs

test "a toast doesn't take back the second of two changes that cancel out" {
  tab = open_with(small_town())
  tab.click("Remove N, 06:00–09:00")
  tab.click("Shorten the gap of N, 09:00–16:00")
  tab.click("Lengthen the gap of N, 09:00–16:00")
  tab.click("Undo that")
  expect tab.texts(css(".stepper strong")) == ["20 min", "10 min"]
}

type Step = shorten | lengthen | undo | redo

fn take_step(tab: BrowserTab, step: Step) {
  match step {
    :shorten => tab.click("Shorten the gap of N, 09:00–16:00")
    :lengthen => tab.click("Lengthen the gap of N, 09:00–16:00")
    :undo => tab.press("ctrl+z")
    :redo => tab.press("ctrl+shift+z")
  }
}

test "whatever either tab does next, a toast takes back its own change, or says that it can't" {
  set_time_limit(300s)
  tab = open_with(small_town())
  tab.click("Remove route S")
  announced = saved_plan(tab)
  working = if each(true, false) { tab } else { open_tab("/") }
  for step in [each(Step.shorten, :undo), each(Step.all)] { take_step(working, step) }

  latest = saved_plan(tab)
  tab.click("Undo that")
  if tab.has_text(css("body"), "has changed since") {
    expect saved_plan(tab) == latest
  } else {
    expect latest == announced and saved_plan(tab) == small_town()
  }
}

test "a title that's typed just before a reload is kept" {
  tab = open_with(small_town())
  tab.type("Title of the plan", "Plan 2027")
  tab.reload()
  expect tab.value("Title of the plan") == "Plan 2027"
}

test "each field that has no Save button keeps what's typed when its tab is closed" {
  set_time_limit(300s)
  var tab = open_with(small_town())
  tab.click("Budget")
  labels = tab.texts(css("aside label > span:first-child")) + ["Title of the plan"]
  expect labels.size == tab.count(css("input:not([type=file])"))
  for label in labels {
    tab.type(label, "37")
    tab.close()
    tab = open_tab("/")
    tab.click("Budget")
    expect tab.value(label).to_float() == 37.0
  }
}
