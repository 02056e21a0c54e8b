// Steps that many page tests share.
import json
import test_tabs { BrowserTab, css, open_blank_tab }
import ./rules/plan { Plan }
import ./rules/saved { read_plan }

pub fn open_with(plan: Plan) -> BrowserTab {
  tab = open_blank_tab()
  tab.store(:local, "plan", json.encode(plan))
  tab.visit("/")
  tab
}

pub fn open_scenarios(plan: Plan) -> BrowserTab {
  tab = open_with(plan)
  tab.click("Scenarios")
  tab
}

pub fn saved_plan(tab: BrowserTab) -> Plan {
  read_plan(tab.stored(:local, "plan") else panic("none is saved")) else panic("it's refused")
}

// The buses, hours, kilometers and cost at the top of the page.
pub fn totals(tab: BrowserTab) -> List<Text> { tab.texts(css(".totals .figure")) }

pub const small_town_totals: List<Text> = ["9", "16,907", "190,413", "$9.29 M"]

// The rows of the tables that match `selector`, with a bar between the cells that have text.
pub fn rows(tab: BrowserTab, selector: Str) -> List<Text> {
  count = tab.count(css("{selector} tbody tr:has(td)"))
  if count == 0 { return [] }
  cells = tab.texts(css("{selector} tbody td"))
  cells.chunks(cells.size / count).map(row => row.filter(cell => cell != "").join(" | "))
}
