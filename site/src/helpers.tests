import json
import test_tabs { BrowserTab, css, open_blank_tab, wait }
import ./costs { Slowdown }
import ./figures { Figures, Trouble }
import ./moves { Move }
import ./nights { Name, Night, OwnNight }
import ./sale { Sale, the_end }
import ./shelf { Shelf }

pub const diwali = Figures {
  at_door: 3000,
  arrivals: [1200, 900, 600, 300],
  payments_a_second: 4,
  buyer_percent: 30,
  troubles: [Trouble { slowdown: :bank, minute: 10 }],
}

pub const troubled_diwali = Figures {
  ..diwali,
  troubles: [
    Trouble { slowdown: :cache, minute: 0 },
    Trouble { slowdown: :bank, minute: 10 },
    Trouble { slowdown: :failover, minute: 10 },
    Trouble { slowdown: :bank, minute: 13 },
  ],
}

pub const stampede = Figures {
  at_door: 100_000,
  arrivals: [0],
  payments_a_second: 100,
  buyer_percent: 20,
  troubles: [],
}

// With a limit of 50%, its own pace rounds down to nobody for the first three minutes.
pub const stall = Figures {
  at_door: 20,
  arrivals: [0],
  payments_a_second: 1,
  buyer_percent: 95,
  troubles: Slowdown.all.map(slowdown => Trouble { slowdown, minute: 0 }),
}

pub fn night_of(figures: Figures) -> Night { :own(OwnNight { id: "a", name: "Diwali", figures }) }

pub fn play(edit sale: Sale, ticks: Int) {
  for _ in 0..ticks { sale.step() }
}

// Plays a night as far as `until`. The engineer makes each move at its tick, unless it's refused.
pub fn played(night: Night, moves: [(Int, Move)] = [], until: Int = the_end) -> Sale {
  var sale = Sale(night)
  for (tick, move) in moves {
    if tick > until { break }
    sale.run_until(tick)
    _ = sale.make(move, :engineer)
  }

  sale.run_until(until)
  sale
}

// Times the first few generated moves from the opening, with a short pause after each. Returns them
// with the tick at which the last pause ends.
pub fn close_together(
  turns: [(Move, u8)],
  most: Int,
  longest_pause: Int,
) -> (List<(Int, Move)>, Int) {
  var moves = List<(Int, Move)>(), tick = 0
  for (move, pause) in turns[..min(turns.size, most)] {
    moves.push((tick, move))
    tick += Int(pause) % (longest_pause + 1)
  }

  (moves, tick)
}

// Opens the page with few frames a second, so that a test can play a long stretch of it.
fn open_after(prepare: fn(BrowserTab)) -> BrowserTab {
  tab = open_blank_tab()
  prepare(tab)
  tab.visit("/")
  tab.set_frame_rate(4)
  tab
}

pub fn open_console() -> BrowserTab {
  open_after(_ => {})
}

pub fn open_touch_screen(width: Int, height: Int) -> BrowserTab {
  open_after(tab => {
    tab.add_touch_screen()
    tab.resize(width, height)
  })
}

pub fn open_with_saved(text: Str) -> BrowserTab {
  open_after(tab => tab.store(:local, "latest-rehearsal", text))
}

// Replaces the saved nights, as another tab would. Each one's id is its place.
pub fn store_nights(tab: BrowserTab, named: [(Name, Figures)]) {
  var saved = Shelf()
  for place, (name, figures) in named {
    expect saved.put(OwnNight { id: "{place}", name, figures })
  }

  tab.store(:local, "own-nights", json.encode(saved))
}

pub fn open_with_nights(named: [(Name, Figures)]) -> BrowserTab {
  tab = open_console()
  store_nights(tab, named)
  tab
}

// Skips to the end, and returns the orders.
pub fn finish(tab: BrowserTab) -> Text {
  tab.click("Skip to the end")
  figure(tab, "Orders")[0]
}

// Skips to the end, and waits until the debrief has the results of all its replays.
pub fn skip_to_debrief(tab: BrowserTab) {
  tab.click("Skip to the end")
  wait(1s)
}

pub fn step(tab: BrowserTab, ticks: Int) {
  for _ in 0..ticks { tab.click("Step ten seconds") }
}

pub const limit_field = "Limit on projected load"
pub const least_field = "Admit at least"

pub fn enter_least(tab: BrowserTab, text: Str) {
  tab.type(least_field, text)
  tab.press_in(least_field, "enter")
}

// The value and the note that stand under a name at the top of the floor.
pub fn figure(tab: BrowserTab, name: Str) -> List<Text> {
  tab.texts(css("[data-figure='{name}'] dd"))
}

pub fn waiting(tab: BrowserTab) -> Text { figure(tab, "Waiting")[0] }

pub fn next_ticket(tab: BrowserTab) -> Text { figure(tab, "Admitting")[1] }

// The gate's title and its reason.
pub fn verdict_shown(tab: BrowserTab) -> List<Text> { tab.texts(css(".verdict > *")) }

pub const as_asked = "That's the least that you asked for."

// The latest line is first.
pub fn log_lines(tab: BrowserTab) -> List<Text> { tab.texts(css(".log span")) }

// A feature's orders saved and failures avoided, in the debrief's table.
pub fn saving_shown(tab: BrowserTab, feature: Str) -> (Text, Text) {
  row = tab.texts(css(".savings tbody tr > :first-child")).find(feature) else panic("no row")
  cells = tab.texts(css(".savings tbody tr:nth-child({row + 1}) > *"))
  (cells[6], cells[5])
}

pub fn time_shown(tab: BrowserTab) -> Text { tab.texts(css(".clock time")).join("") }

// A page and a plain sale that are given the same moves, so that one can be read against the other.
pub data Twins { tab: BrowserTab, sale: Sale }

pub fn open_twins() -> Twins { Twins { tab: open_console(), sale: Sale(:lanterns) } }

pub fn Twins.click(edit self, label: Str, move: Move) {
  @tab.click(label)
  expect @sale.make(move, :engineer)
}

pub fn Twins.step(edit self, ticks: Int) {
  step(@tab, ticks)
  play(edit @sale, ticks)
}

pub fn has_class(tab: BrowserTab, selector: Str, class: Str) -> Bool {
  expect tab.count(css(selector)) == 1
  tab.count(css("{selector}.{class}")) == 1
}

// A load in whole percent of capacity, rounded up, worked out apart from the page's own code.
pub fn percent_text(load: Int) -> Text { "{(load + 99_999) / 100_000}%" }
