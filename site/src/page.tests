// Steps that many page tests share.
import json
import test_tabs { BrowserTab, css, open_blank_tab }
import ./rules/plan { Plan }

pub fn open_with(plan: Plan) -> BrowserTab {
  tab = open_blank_tab()
  tab.store(:local, "plan", json.encode(plan))
  tab.visit("/")
  tab
}

// The buses, hours, kilometers and cost at the top of the page.
pub fn totals(tab: BrowserTab) -> List<Text> { tab.texts(css(".totals .figure")) }

pub const small_town_totals: List<Text> = ["9", "16,968", "190,413", "$9.30 M"]
