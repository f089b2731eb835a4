import test_tabs { BrowserTab, css, wait }
import ../helpers { figure, limit_field, open_console, step, time_shown, verdict_shown, waiting }

with test_tabs

test "pointing at a batch shows its wave, and lets nobody in" {
  tab = open_console()
  tab.click("Hold the gate")
  step(tab, 1)
  tab.hover("Let in 1,000")
  expect tab.texts(css(".supposed")) == ["If 1,000 came in now: 44%"]
  tab.hover("Let in Everyone")
  expect tab.texts(css(".supposed")) == ["If 7,278 came in now: 318%"]
  tab.hover("Play")
  expect tab.count(css(".supposed")) == 0 and figure(tab, "Browsing")[0] == "0"
}

test "a batch that had the focus when the sale ended isn't still previewed afterward" {
  set_time_limit(120s)
  tab = open_console()
  tab.click("Hold the gate")
  tab.click("60×")
  tab.click("Play")
  tab.focus("Let in 250")
  expect tab.texts(css(".supposed")) == ["If 250 came in now: 11%"]
  wait(31s)
  tab.press("b")
  expect time_shown(tab) == "20:29:00" and tab.count(css(".supposed")) == 0
}

test "one press lets in one batch, however it's made and however long it's held" {
  tab = open_console()
  tab.click("Let in 250")
  expect waiting(tab) == "6,750"
  tab.tap("Let in 250")
  expect waiting(tab) == "6,500"
  for (key, left) in [("enter", "6,250"), ("space", "6,000")] {
    tab.focus("Let in 250")
    tab.key_down(key)
    tab.key_repeat(key)
    tab.key_up(key)
    expect waiting(tab) == left
  }

  // This is two presses.
  tab.double_click("Let in 250")
  wait(2s)
  expect waiting(tab) == "5,500"
}

test "there's nobody to let in twice, or after closing" {
  set_time_limit(120s)
  tab = open_console()
  tab.click("Let in Everyone")
  expect figure(tab, "Browsing")[0] == "7,000" and tab.is_disabled("Let in 250")
  step(tab, 1)
  expect not tab.is_disabled("Let in 250")
  tab.type(limit_field, "50")
  tab.click("60×")
  tab.click("Play")
  wait(31s)
  expect verdict_shown(tab)[0] == "Closed for the night"
  expect tab.is_disabled("Let in 250") and tab.is_disabled("Hold the gate")
}

test "a right-click, pointing and tabbing let nobody in, and a click does" {
  tab = open_console()
  tab.right_click("Let in 250")
  tab.hover("Let in 250")
  tab.press_in(limit_field, "tab")
  expect tab.is_focused("Let in 250")
  tab.press("tab")
  expect not tab.is_focused("Let in 250") and waiting(tab) == "7,000"
  tab.click("Let in 250")
  expect waiting(tab) == "6,750"
}

fn batches_let_in(tab: BrowserTab) -> Int { tab.count(css(".log span"), showing: "by hand") }

// Every event of the pointer, the keys and the focus that Stet lets a button handle, but the click.
const other_events: List<Text> = [
  "auxclick", "contextmenu", "dblclick", "mousedown", "mouseup", "mousemove", "mouseover",
  "mouseout", "mouseenter", "mouseleave", "pointerdown", "pointerup", "pointermove", "pointerover",
  "pointerout", "pointerenter", "pointerleave", "pointercancel", "gotpointercapture",
  "lostpointercapture", "touchstart", "touchmove", "touchend", "touchcancel", "wheel", "scroll",
  "scrollend", "drag", "dragstart", "dragend", "dragenter", "dragleave", "dragover", "drop",
  "selectstart", "keydown", "keyup", "beforeinput", "input", "change", "compositionstart",
  "compositionupdate", "compositionend", "copy", "cut", "paste", "focus", "blur", "focusin",
  "focusout",
]

test "no event but a click on a batch button lets anyone in" {
  button = "Let in {each("250", "1,000", "Everyone")}"
  tab = open_console()
  step(tab, each(0, 1))
  for event in other_events {
    tab.fire_event(button, event)
    expect (event, batches_let_in(tab)) == (event, 0)
  }

  tab.fire_event(button, "click")
  expect batches_let_in(tab) == 1
}

// A handler such as `on.keydown.escape` only hears its own key, so each has to be pressed.
const other_keys: List<Text> = [
  "escape", "tab", "backspace", "delete", "up", "down", "left", "right", "home", "end", "pageup",
  "pagedown", "shift",
]

test "no key but Enter and Space on a batch button lets anyone in" {
  set_time_limit(120s)
  tab = open_console()
  characters = "abcdefghijklmnopqrstuvwxyz0123456789".bytes.map(byte => "{Char(byte)}")
  for key in other_keys + characters {
    tab.focus("Let in 250")
    tab.key_down(key)

    // Tab has moved the focus by now, and the button should hear its release too.
    tab.focus("Let in 250")
    tab.key_up(key)
    expect (key, batches_let_in(tab)) == (key, 0)
  }
}
