// Reading back what a screen shows.
import test_tabs { BrowserTab, css }
import server/scenarios { wait }

// The badge on the overview's only card, or on a bay's screen, once the page has caught up.
pub fn badge(tab: BrowserTab) -> Text {
  wait(5s)
  tab.texts(css("header .badge")).join(", ")
}

// The lines under the chart on a bay's card.
pub fn reasons(tab: BrowserTab, bay: Str) -> List<Text> {
  tab.texts(css("article[aria-label='{bay}'] .reasons li"))
}

// A pest's tab on a bay's screen.
pub fn pest_tab(name: Str) -> Text { css(".pest-label > span", text: name) }

// The first cell of each row in the table that's showing.
pub fn first_column(tab: BrowserTab) -> List<Text> { tab.texts(css("tbody td:first-child")) }

// The text of each cell in one row of the table that's showing. The first row is 1.
pub fn table_row(tab: BrowserTab, number: Int) -> List<Text> {
  tab.texts(css("tbody tr:nth-of-type({number}) td"))
}

// The insects that the count form asks about.
pub fn tally_labels(tab: BrowserTab) -> List<Text> {
  tab.texts(css(".together label")).map(label => label.replace(" found", ""))
}
