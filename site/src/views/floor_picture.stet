// Paints the scene on a canvas, since it has thousands of moving dots.
import browser
import math { tau }
import ../rehearsal
import ../scene { Dot, checkout_x, gate_x }

const marigold = "#ffb83d"
const teal = "#4fd1c5"
const rose = "#ff6b81"

// Dots go through these colors as their warmth rises.
const waiting_colors: List<Text> = ["#7f79d9", "#9a86e6", "#bd8be0", "#e08cc8"]
const browsing_colors: List<Text> = [teal, "#62d4b4", "#8fd494", "#c5d06c", "#eec450", marigold]

data Frame { width: F64, height: F64, dot_size: F64 }

pub view FloorPicture() {
  task repaint {
    restart on rehearsal.sale.now, rehearsal.sale.night, rehearsal.sale.journal, rehearsal.progress

    await next_draw()
    loop {
      paint(document.element("canvas#floor"))
      await Window.wait_for(["resize"])
    }
  }

  <canvas
    id="floor"
    role="img"
    aria-label="Shoppers moving from the line, through the gate, to checkout"
  ></canvas>
}

fn paint(canvas: HTMLCanvasElement) {
  (width, height) = (F64(canvas.client_width), F64(canvas.client_height))
  sharpness = window.device_pixel_ratio
  canvas.width = (width * sharpness).to_int_clamped(1, 8000)
  canvas.height = (height * sharpness).to_int_clamped(1, 8000)
  pen = canvas.get_context("2d") else return
  pen.scale(sharpness, sharpness)

  frame = Frame { width, height, dot_size: (width / 900.0).clamp(0.7, 1.6) }
  picture = scene.of(rehearsal.sale, rehearsal.progress)
  paint_crowd(pen, frame, picture.waiting, waiting_colors, 0.85)
  paint_crowd(pen, frame, picture.browsing, browsing_colors, 1.35)
  paint_crowd(pen, frame, picture.stuck, [rose], 1.7)
  paint_crowd(pen, frame, picture.fallen, [rose], 1.0)
  for lantern in picture.lanterns { paint_lantern(pen, frame, lantern) }
  paint_gate(pen, frame, rehearsal.outlook.allowance > 0)
  paint_checkout(pen, frame, rehearsal.sale.latest_load())
}

// Filling one path for each color is much faster than filling each dot.
fn paint_crowd(
  pen: CanvasRenderingContext2D,
  frame: Frame,
  dots: [Dot],
  colors: [Text],
  scale: F64,
) {
  radius = frame.dot_size * scale
  for shade, color in colors {
    pen.fill_style = color
    pen.begin_path()
    for dot in dots {
      if (dot.warmth * F64(colors.size)).floor().to_int_clamped(0, colors.size - 1) != shade {
        continue
      }

      (x, y) = (dot.x * frame.width, dot.y * frame.height)
      pen.move_to(x + radius, y)
      pen.arc(x, y, radius, 0, tau)
    }

    pen.fill()
  }
}

fn paint_lantern(pen: CanvasRenderingContext2D, frame: Frame, lantern: Dot) {
  (x, y) = (lantern.x * frame.width, lantern.y * frame.height)
  size = frame.dot_size * (1.2 + lantern.warmth * 1.3)
  pen.fill_style = "rgb(255 150 40 / 0.09)"
  pen.begin_path()
  pen.arc(x, y, size * 3.0, 0, tau)
  pen.fill()

  pen.fill_style = "hsl({24.0 + lantern.warmth * 18.0} 100% {52.0 + lantern.warmth * 16.0}%)"
  pen.begin_path()
  pen.arc(x, y - size * 0.4, size, tau / 2.0, tau)
  pen.line_to(x + size * 0.6, y + size * 1.3)
  pen.line_to(x - size * 0.6, y + size * 1.3)
  pen.fill()
}

// A wall, with a gap in the middle that's barred while the gate is shut.
fn paint_gate(pen: CanvasRenderingContext2D, frame: Frame, is_open: Bool) {
  (x, height) = (gate_x * frame.width, frame.height)
  pen.fill_style = "#4a4488"
  pen.fill_rect(x - 1.5, height * 0.06, 3, height * 0.88)
  pen.clear_rect(x - 1.5, height * 0.4, 3, height * 0.2)
  pen.fill_style = if is_open { teal } else { rose }
  if not is_open { pen.fill_rect(x - 3.0, height * 0.4, 6, height * 0.2) }
  for post in [0.39, 0.61] {
    pen.begin_path()
    pen.arc(x, height * post, 4.5, 0, tau)
    pen.fill()
  }
}

// A meter whose ten lamps are all lit when checkout is at its capacity.
fn paint_checkout(pen: CanvasRenderingContext2D, frame: Frame, load: Int) {
  lit_color = if load > rehearsal.checkout.capacity { rose } else { marigold }
  pitch = frame.height * 0.072
  for lamp in 0..10 {
    pen.fill_style = if rehearsal.checkout.percent(load) > lamp * 10 {
      lit_color
    } else {
      "#2f2a68"
    }

    top = frame.height * 0.86 - pitch * F64(lamp + 1)
    pen.fill_rect(checkout_x * frame.width + 3.0, top + 1.5, frame.width * 0.02, pitch - 3.0)
  }
}
