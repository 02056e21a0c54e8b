import json
import test_tabs { css, open_blank_tab, open_tab }
import ../page { open_with, small_town_totals, totals }
import ../rules/helpers { small_town }

with test_tabs

test "a saved copy opens on another computer" {
  office = open_with(small_town())
  office.click("Save a copy")
  saved = office.downloads()[0]
  expect saved.name == "Test plan.json"
  home = open_tab("/", browser: "home")
  home.add_file(saved.name, "application/json", saved.body)
  home.type(css("input[type=file]"), saved.name)
  expect totals(home) == small_town_totals and home.count(css(".totals .change")) == 0
}

test "a file that isn't a plan is refused, and the plan stays" {
  tab = open_with(small_town())
  tab.add_file("notes.json", "application/json", `{"title":"Notes"}`.bytes)
  tab.type(css("input[type=file]"), "notes.json")
  expect tab.is_visible("notes.json isn’t a plan that this page can read.")
  expect totals(tab) == small_town_totals
}

test "someone's own plan is replaced only if they agree, and Undo brings it back" {
  tab = open_with(small_town())
  for step in ["New", "An empty plan", "Cancel"] { tab.click(step) }
  expect totals(tab) == small_town_totals
  for step in ["New", "An empty plan", "Replace"] { tab.click(step) }
  expect tab.is_visible("Start with a route")
  tab.click("Undo")
  expect totals(tab) == small_town_totals
}

test "the page says so if what the browser kept can't be read" {
  tab = open_blank_tab()
  tab.store(:local, "plan", "damaged")
  tab.visit("/")
  expect tab.has_text(css(".alert"), "couldn’t be read")
}

// With Centro blanked out, N and S used to be paired on 9 buses, though they shared no terminal.
const edited_by_hand: List<Text> = [
  json.encode(small_town()).replace("Centro", ""),
  json.encode(small_town()).replace(`"name":"S"`, `"name":"n"`),
]

test "a file with blank terminals, or with routes N and n, is refused" {
  tab = open_tab("/")
  before = totals(tab)
  tab.add_file("edited.json", "application/json", edited_by_hand[each(0, 1)].bytes)
  tab.type(css("input[type=file]"), "edited.json")
  expect tab.is_visible("edited.json isn’t a plan that this page can read.")
  expect totals(tab) == before
}

test "if the browser kept such a plan, it isn't priced, and its text is put aside" {
  edited = edited_by_hand[each(0, 1)]
  tab = open_blank_tab()
  tab.store(:local, "plan", edited)
  tab.visit("/")
  expect tab.has_text(css(".alert"), "couldn’t be read") and totals(tab)[0] == "27"
  tab.click("Remove route R5")
  expect tab.stored(:local, "plan.unread") == edited
}

test "a plan that the browser kept, and that's now refused, can be downloaded" {
  tab = open_blank_tab()
  tab.store(:local, "plan", edited_by_hand[0])
  tab.visit("/")
  tab.click("Download it")
  expect tab.downloads()[0].body.utf8_lossy() == edited_by_hand[0]
}

test "whatever couldn't be read is on offer, through changes and reloads, until it's discarded" {
  set_time_limit(120s)
  good = json.encode(small_town())
  kept = each(edited_by_hand[1], good.first_bytes(300), good.replace("weekday", "sábado"))
  tab = open_blank_tab()
  tab.store(:local, "plan", kept)
  tab.visit("/")
  for step in ["Remove route R5", "Download it"] { tab.click(step) }
  tab.reload()
  for step in ["Discard it", "Cancel", "Download it"] { tab.click(step) }
  expect tab.downloads().map(file => file.body.utf8_lossy()) == [kept, kept]

  for step in ["Discard it", "Discard"] { tab.click(step) }
  expect not tab.is_visible("Download it")
  tab.reload()
  expect not tab.is_visible("Download it") and tab.count(css(".route")) == 4
}
