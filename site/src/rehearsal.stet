// The page's state: the sale that's being rehearsed, and the clock that plays it.
import ./bookmark
import ./clock { tick_seconds, ticks_a_minute }
import ./moves { Move }
import ./nights { Night }
import ./outlook { Outlook }
import ./own_nights
import ./replay
import ./sale { Sale, the_end }
import ./shop { Shop }

pub table Speed | times: Int {
  slow          | 10
  normal        | 20
  fast          | 60
}

pub var sale = Sale(:lanterns)
pub var is_running = false
pub var speed = Speed.normal

// This goes up whenever another sale takes the place of `sale`, even an earlier moment of the same.
pub var sale_number = 0

// How far the animation has got through the latest tick, from 0 to 1.
pub var progress = 1.0

// The size of the batch whose button the engineer is pointing at, if any.
var considered = 0

pub live has_started = @is_running or @sale.now > 0 or @sale.line.admitted > 0
pub live is_over = @sale.is_over()
pub live checkout = @sale.checkout()
pub live outlook = Outlook(@sale)

// This differs from the sale's night once that has been edited or deleted, in any tab.
live night_as_it_stands = own_nights.shelf.current(@sale.night)

// How many more shoppers the chart should suppose were let in now. Before opening, that's the whole
// line, to show what the gate is for.
pub live supposing = if not @sale.can_let_in() {
  0
} else if @considered == 0 and not @has_started {
  @sale.line.waiting.size
} else {
  min(@considered, @sale.line.waiting.size)
}

pub fn consider(batch: Int) { @considered = batch }

pub fn make(move: Move) -> Bool {
  // A batch ignores the limit, so it has to go through `let_in`, whose callers app.stet restricts.
  proved require move is not :let_in(_)
  claim before Sale.make(_, made, _) { made == move }
  claim never uses Shop.enter except [Sale.make]

  @sale.make(move, :engineer)
}

pub fn let_in(batch: u32) {
  claim before Sale.make(_, made, _) { made == :let_in(batch) }

  _ = @sale.make(:let_in(batch), :engineer)
  @considered = 0
}

pub fn hold_or_release() {
  if @sale.are_doors_open() { _ = make(:hold_gate(not @sale.is_held)) }
}

pub fn set_speed(speed: Speed) { @speed = speed }

pub fn play_or_pause() { @is_running = not @is_running and not @is_over }

pub fn pause() { @is_running = false }

pub fn step_once() {
  @sale.step()
  settle()
}

// Moves that were made in the last minute are forgotten, so that others can be tried.
pub fn rewind() {
  go_back_to(replay.rewound(@sale, max(@sale.now - ticks_a_minute, 0)))
}

pub fn skip_to_end() {
  @sale.run_until(the_end)
  settle()
}

pub fn start_over() { go_back_to(Sale(@night_as_it_stands)) }

// This isn't going back. A night is only chosen before the doors open, so the clock is already
// still, and the batch buttons stay where they are, perhaps with the pointer on one.
pub fn choose_night(night: Night) { replace_sale(replay.moved_to(@sale, night)) }

fn go_back_to(take earlier: Sale) {
  replace_sale(earlier)

  // The debrief may have taken a batch's button away, with no event to say that it was left.
  @considered = 0
  settle()
}

fn replace_sale(take sale: Sale) {
  @sale = sale
  @sale_number += 1
}

fn settle() {
  @is_running = false
  @progress = 1.0
}

// Nothing is saved until the last visit's rehearsal has been taken up.
var has_resumed = false

task resume {
  replace_sale(bookmark.saved_sale())
  @has_resumed = true
}

task follow_night {
  run while not @has_started
  restart on @night_as_it_stands, @sale.night

  if @night_as_it_stands != @sale.night { choose_night(@night_as_it_stands) }
}

task keep_bookmark {
  run while @has_resumed
  restart on @sale.night, @sale.journal, @sale.now

  bookmark.save(@sale)
}

task run_clock {
  run while @is_running

  // The clock only plays ticks. It makes no move in the engineer's name.
  claim never uses Sale.make except [Sale.step]

  var last_frame = await Window.next_frame()
  while not @sale.is_over() {
    frame = await Window.next_frame()

    // A hidden tab gets no frames, so a long gap counts as a short one.
    seconds = min(frame - last_frame, 250.0) / 1000.0
    last_frame = frame
    @progress += seconds * F64(@speed.times) / F64(tick_seconds)
    while @progress > 1.0 {
      @progress -= 1.0
      @sale.step()
    }
  }

  settle()
}
