// The slider that sets the limit on projected load, by mouse, keys or touch.
import browser
import ../moves { Limit, max_limit, min_limit }
import ../rehearsal

pub view LimitSlider(is_closed: Bool) {
  <label class="limit">
    <span>"Limit on projected load"<strong>"{rehearsal.sale.limit}%"</strong></span>
    <Track is_closed={is_closed}/>
    <small>"Higher admits more, and leaves less to spare for a slowdown."</small>
  </label>
}

// A browser has told a swipe from a drag by the time that a finger has gone this many pixels.
const drag_pixels = 20.0

// The browser moves the handle to a finger as it lands, though it may go on to scroll the page. So
// that limit is held back until the finger has gone sideways, or has lifted without scrolling. Once
// the browser scrolls, it sends no more of that finger's pointer events.
view Track(is_closed: Bool) {
  var landed_at = (0.0, 0.0)
  var may_scroll = false
  var is_stopping_scroll = false
  var held_back: Limit? = none

  fn ask_for(limit: Limit) {
    if @may_scroll { @held_back = limit } else { _ = rehearsal.make(:set_limit(limit)) }
  }

  // A finger that stops a coasting page isn't a tap. The browser doesn't let that one be canceled.
  fn start_touch(handle: EventHandle) {
    @may_scroll = true
    @is_stopping_scroll = browser.event_of(handle)?.cancelable == false
  }

  fn has_gone_sideways(finger: PointerEvent) -> Bool {
    (x, y) = @landed_at
    (finger.client_x - x).abs() > max(drag_pixels, (finger.client_y - y).abs())
  }

  fn accept_touch() {
    @may_scroll = false
    if @held_back.take() is some(limit) { ask_for(limit) }
  }

  fn forget_touch() {
    @may_scroll = false
    @held_back = none
  }

  <input
    type="range"
    aria-label="Limit on projected load"
    min={min_limit}
    max={max_limit}
    disabled={is_closed}
    value={Int(rehearsal.sale.limit)}
    on.input={if Limit.of(value) is some(limit) { ask_for(limit) }}
    on.pointerdown={@landed_at = (event.client_x, event.client_y)}
    on.pointermove={if has_gone_sideways(event) { accept_touch() }}
    on.pointerup={if not @is_stopping_scroll { accept_touch() }}
    on.touchstart={start_touch(event.handle)}
    on.touchend={forget_touch()}
    on.touchcancel={forget_touch()}
  />
}
