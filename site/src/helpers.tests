import test_tabs { BrowserTab, css }

// These are the eight places on the floor, clockwise from the head.
const spots = [
  "0.0 -220.0", "155.6 -155.6", "220.0 0.0", "155.6 155.6",
  "0.0 220.0", "-155.6 155.6", "-220.0 0.0", "-155.6 -155.6",
]

// Returns the names that are drawn at those places.
pub fn standing(tab: BrowserTab) -> Text {
  spots.flat_map(spot => tab.texts(css(".guest[transform='translate({spot})'] .name"))).join(" ")
}

pub fn headline(tab: BrowserTab) -> Text { tab.texts(css(".headline")).join("") }
pub fn detail(tab: BrowserTab) -> Text { tab.texts(css(".detail")).join("") }
