// Reads the words that the page shows.
import test_tabs { BrowserTab, css }

pub fn heading(tab: BrowserTab) -> Text { tab.texts(css(".orders h2")).join("") }

pub fn tally(tab: BrowserTab) -> Text { tab.texts(css(".tally")).join("") }

pub fn caption(tab: BrowserTab) -> List<Text> { tab.texts(css("figcaption span")) }

pub fn listed_notes(tab: BrowserTab) -> List<Text> { tab.texts(css(".notebook li")) }

pub fn fit(tab: BrowserTab) -> Text { tab.texts(css(".fit")).join("") }

pub fn verdicts(tab: BrowserTab) -> List<Text> { tab.texts(css(".verdicts li")) }
