// Working a screen, and reading back what it shows.
import test_tabs { BrowserTab, css }

pub const waiting = "No verdict yet. This page is waiting to hear from the server."
pub const cuts_it_short = "Closing it before the period ends cuts the period short."
pub const keeps_the_peak = "The period is over, so closing it won't change the peak."

pub fn enter_period(tab: BrowserTab, start: Str, end: Str) {
  tab.type("Start", start)
  tab.type("End", end)
  tab.click("Save the period")
}

pub fn tap_pattern(tab: BrowserTab, label: Str) { tab.click(css(".patterns strong", text: label)) }

pub fn check_zone(tab: BrowserTab, name: Str, label: Str) {
  tab.click(css(".zones strong", text: name))
  tap_pattern(tab, label)
}

pub fn range_on(tab: BrowserTab) -> Text { tab.texts(css(".range")).join(" | ") }
pub fn verdict_on(tab: BrowserTab) -> Text { tab.texts(css(".verdict")).join(" | ") }
pub fn bar_on(tab: BrowserTab) -> Text { "{range_on(tab)} {verdict_on(tab)}" }

pub fn peak_line_on(tab: BrowserTab) -> Text { tab.texts(css(".peak-line")).join(" | ") }

// The report's two findings.
pub table Quote | part: Str | button: Str {
  peak          | ".peak"   | "Copy the peak's finding"
  minute        | ".minute" | "Copy the finding"
}

// Copies a finding, which has to be just the one that's shown.
pub fn copied(tab: BrowserTab, quote: Quote) -> Text {
  tab.click(quote.button)
  words = tab.copied() else ""
  expect tab.texts(css("{quote.part} .statement p")) == [copy words]
  words
}
