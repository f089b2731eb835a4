// The sale's clock, and the buttons that run it.
import icons { Icon }
import widgets/dialog
import ../clock
import ../commands
import ../rehearsal { Speed }

pub view TopBar() {
  <header>
    <div class="title">
      <Icon name={icons.flame}/>
      <h1>"Festival Sale " <span>"Waiting Room"</span></h1>
      <Tool label="How it works" icon={icons.info} on.press={commands.open_help()}/>
    </div>
    <SaleClock/>
    <Transport/>
  </header>
}

view SaleClock() {
  live now = rehearsal.sale.now

  <div class="clock">
    <time>{clock.time_of_day(@now)}</time>
    <div>
      <p><span class="name">"{rehearsal.sale.night.title()} ·"</span>" {stage()}"</p>
      <progress aria-label="Time used" max={clock.closing_tick} value={@now}></progress>
    </div>
  </div>
}

fn stage() -> Text {
  if rehearsal.is_over { return "the sale is over" }
  if not rehearsal.has_started { return "about to open" }
  if not rehearsal.sale.are_doors_open() { return "closed, last orders" }
  "closes in {clock.span(clock.closing_tick - rehearsal.sale.now)}"
}

view Transport() {
  <div class="transport">
    <div class="segmented" role="group" aria-label="Speed">
      for speed in Speed.all {
        <button aria-pressed={rehearsal.speed == speed} on.click={rehearsal.set_speed(speed)}>
          "{speed.times}×"
        </button>
      }
    </div>
    <div class="buttons">
      <Tool
        label="Start over"
        icon={icons.rotate_ccw}
        disabled={not rehearsal.has_started}
        on.press={ask_to_start_over()}
      />
      <Tool
        label="Go back a minute"
        icon={icons.rewind}
        disabled={rehearsal.sale.now == 0}
        on.press={rehearsal.rewind()}
      />
      <button class="play" disabled={rehearsal.is_over} on.click={rehearsal.play_or_pause()}>
        if rehearsal.is_running {
          <Icon name={icons.pause}/>"Pause"
        } else {
          <Icon name={icons.play}/>"Play"
        }
      </button>
      <Tool
        label="Step ten seconds"
        icon={icons.step_forward}
        disabled={rehearsal.is_over}
        on.press={rehearsal.step_once()}
      />
      <Tool
        label="Skip to the end"
        icon={icons.fast_forward}
        disabled={rehearsal.is_over}
        on.press={rehearsal.skip_to_end()}
      />
    </div>
  </div>
}

view Tool(label: Str, icon: icons.Drawing, disabled: Bool = false, on.press) {
  <button
    class="icon ghost"
    aria-label={label}
    data-tip={label}
    disabled={disabled}
    on.click={on.press()}
  >
    <Icon name={icon}/>
  </button>
}

action ask_to_start_over() {
  skip if running

  rehearsal.pause()
  detail = "This rehearsal isn't finished, and it will be lost."
  if rehearsal.is_over
      or await dialog.confirm("Start over?", detail: detail, accept: "Discard it") {
    rehearsal.start_over()
  }
}
