// Things that several page tests do.
import json
import test_tabs { BrowserTab, open_tab }
import ../rules/form { Form }

pub fn open_example() -> BrowserTab {
  tab = open_tab("/")
  tab.click("Open the example")
  tab
}

pub fn open_saved(form: Form, address: Str) -> BrowserTab {
  tab = open_tab(address)
  tab.store(:local, "beneficiaries", "\{\"form\":{json.encode(form)}}")
  tab
}

pub fn add_beneficiary(tab: BrowserTab, number: Int, name: Str, percent: Str, choice: Str) {
  tab.click("Add a beneficiary")
  tab.type("Full name of beneficiary {number}", name)
  tab.type("Share of beneficiary {number}", percent)
  tab.click("{choice}, if {name} dies")
}

pub fn add_contingent(tab: BrowserTab, number: Int, name: Str, percent: Str, choice: Str) {
  tab.click("Add a contingent")
  tab.type("Full name of contingent {number}", name)
  tab.type("Share of contingent {number}", percent)
  tab.click("{choice}, if contingent {name} dies")
}
