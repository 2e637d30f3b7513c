// Things that several page tests do.
import json
import test_tabs { BrowserTab, css, open_tab }
import ../rules/form { Form }
import ../rules/money { Money }

pub fn open_example() -> BrowserTab {
  tab = open_tab("/")
  tab.click("Open the example")
  tab
}

// With no sample, the page uses its own.
pub fn open_saved(form: Form, address: Str, sample: Money? = none) -> BrowserTab {
  saved_sample = if sample is some(amount) { "\"sample\":{amount}," } else { "" }
  tab = open_tab(address)
  tab.store(:local, "beneficiaries", "\{{saved_sample}\"form\":{json.encode(form)}}")
  tab
}

pub fn add_beneficiary(tab: BrowserTab, number: Int, name: Str, percent: Str, choice: Str) {
  tab.click("Add a beneficiary")
  tab.type("Full name of beneficiary {number}", name)
  tab.type("Share of beneficiary {number}", percent)
  tab.click("{choice}, if {name} dies")
}

pub fn add_contingent(tab: BrowserTab, number: Int, name: Str, percent: Str, choice: Str) {
  tab.click("Add a contingent")
  tab.type("Full name of contingent {number}", name)
  tab.type("Share of contingent {number}", percent)
  tab.click("{choice}, if contingent {name} dies")
}

pub fn try_to_sign(tab: BrowserTab, name: Str) {
  tab.type("Your full name", name)
  tab.click("Sign the designation")
}

pub fn is_signed(tab: BrowserTab) -> Bool { tab.is_visible(css(".autograph")) }

// The Review page's rows, as in "Ann $5.00".
pub fn rows(tab: BrowserTab) -> List<Text> {
  amounts = tab.texts(css(".recipient .amount"))
  names = tab.texts(css(".recipient .name"))
  List.filled_by(names.size, at => "{names[at]} {amounts[at]}")
}

pub fn rows_with_money(tab: BrowserTab) -> List<Text> {
  rows(tab).filter(row => not row.ends_with(" $0.00"))
}
