// Opening a screen, working it, and reading back what it shows.
import test_tabs { BrowserTab, css, open_blank_tab }
import ./scene { Scene }
import ./team { sign_in_by_form }

pub const waiting = "No verdict yet. This page is waiting to hear from the server."
pub const cuts_it_short = "Closing it before the period ends cuts the period short."
pub const keeps_the_peak = "The period is over, so closing it won't change the peak."

pub fn open_report(practice: Scene) -> BrowserTab {
  practice.editor.open_tab("/events/{practice.id}/report")
}

pub fn editors_tab(zone: Str, address: Str) -> BrowserTab {
  tab = open_blank_tab()
  tab.set_time_zone(zone)
  tab.visit(address)
  sign_in_by_form(tab, "editor", "a-password")
  tab
}

pub fn enter_period(tab: BrowserTab, start: Str, end: Str) {
  tab.type("Start", start)
  tab.type("End", end)
  tab.click("Save the period")
}

pub fn tap_pattern(tab: BrowserTab, label: Str) { tab.click(css(".patterns strong", text: label)) }

pub fn check_zone(tab: BrowserTab, name: Str, label: Str) {
  tab.click(css(".zones strong", text: name))
  tap_pattern(tab, label)
}

pub fn range_on(tab: BrowserTab) -> Text { tab.texts(css(".range")).join(" | ") }
pub fn verdict_on(tab: BrowserTab) -> Text { tab.texts(css(".verdict")).join(" | ") }
pub fn bar_on(tab: BrowserTab) -> Text { "{range_on(tab)} {verdict_on(tab)}" }

pub fn peak_line_on(tab: BrowserTab) -> Text { tab.texts(css(".peak-line")).join(" | ") }

pub fn copied_finding(tab: BrowserTab) -> Text {
  tab.click("Copy the peak's finding")
  words = tab.copied() else ""
  expect tab.texts(css(".peak .statement p")) == [copy words]
  words
}
