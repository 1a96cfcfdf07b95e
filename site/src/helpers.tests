// Helpers with which page tests read the board and point at it.
import test_tabs { BrowserTab, css }

// What each cell of a lane tells a screen reader, without its positions.
pub fn lane(tab: BrowserTab, name: Str) -> List<Text> {
  labels(tab, name).map(label => Text(label.cut_text(": ").1 else ""))
}

// The positions of the stretches, such as "0–28 Mb".
pub fn spans(tab: BrowserTab) -> List<Text> {
  labels(tab, "checks").map(label => Text(label.cut(':').0))
}

fn labels(tab: BrowserTab, name: Str) -> List<Text> {
  List.filled_by(tab.count(css("#lane-{name} .cell")), i => {
    tab.name_of(css("#lane-{name} .cell:nth-child({i + 1})"))
  })
}

pub fn pick_tool(tab: BrowserTab, name: Str) { tab.click(css(".tool", text: name)) }

// Stretches are counted from 1 here, as they are on the page.
pub fn cell(lane_name: Str, stretch: Int) -> Text {
  css("#lane-{lane_name} .cell:nth-child({stretch})")
}

pub fn choose_for_chromosome(tab: BrowserTab, item: Str) {
  tab.click("Whole chromosome")
  tab.click(item)
}
