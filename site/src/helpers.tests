import test_tabs { BrowserTab, css, open_tab }
import ./sale { Sale }

pub fn play(edit sale: Sale, ticks: Int) {
  for _ in 0..ticks { sale.step() }
}

// The page, with few frames a second so that a test can play a long stretch of it.
pub fn open_console() -> BrowserTab {
  tab = open_tab("/")
  tab.set_frame_rate(4)
  tab
}

pub fn step(tab: BrowserTab, ticks: Int) {
  for _ in 0..ticks { tab.click("Step ten seconds") }
}

// The value and the note that stand under a name at the top of the floor.
pub fn figure(tab: BrowserTab, name: Str) -> List<Text> {
  tab.texts(css("[data-figure='{name}'] dd"))
}

pub fn time_shown(tab: BrowserTab) -> Text { tab.texts(css(".clock time")).join("") }
