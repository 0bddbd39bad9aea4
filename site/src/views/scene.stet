// The canvas, and the loop that moves and paints what's on it.
import browser
import ../paint/dangling
import ../paint/dipping
import ../paint/labels
import ../paint/outbursts
import ../paint/strokes { Pen }
import ../state/pointer
import ../state/referee
import ../state/workshop
import ../world/plane { scene_height, scene_width }

// A hidden tab gets no frames, and the scene shouldn't leap ahead when it comes back.
const longest_frame = 0.1

fn animate(canvas: HTMLCanvasElement) {
  pen = canvas.get_context("2d") else return
  var last_frame = await Window.next_frame()
  loop {
    now = await Window.next_frame()
    workshop.advance(min((now - last_frame) / 1000.0, longest_frame))
    last_frame = now
    fit(canvas, pen)
    paint(pen, now / 1000.0)
  }
}

// Gives the canvas enough pixels to look sharp, and scales its pen to the scene.
fn fit(canvas: HTMLCanvasElement, pen: Pen) {
  width = (F64(canvas.client_width) * window.device_pixel_ratio).to_int_clamped(280, 1680)
  scale = F64(width) / scene_width
  if canvas.width != width {
    canvas.width = width
    canvas.height = (scene_height * scale).to_int_clamped(250, 1500)
  }

  pen.set_transform(scale, 0, 0, scale, 0, 0)
  pen.line_cap = :round
  pen.line_join = :round
}

fn paint(pen: Pen, time: F64) {
  match workshop.toy {
    some(toy) => dangling.paint(pen, toy, workshop.latex, pointer.carried_band, time)
    none => dipping.paint(pen, workshop.workbench, workshop.latex, time)
  }

  if referee.game is some(game) and game.trial.phase == :hanging {
    labels.paint(pen, workshop.hand(), game.puzzle())
  }

  for outburst in workshop.commotion.outbursts { outbursts.paint(pen, outburst) }
}

table description(stage: workshop.Stage) -> Str {
  :dipping => "A hand-shaped mold over a vat of latex"
  :filling => "An open rubber glove under a faucet"
  :playing => "A knotted rubber glove"
}

pub view Scene() {
  <canvas
    width="560"
    height="500"
    role="img"
    aria-label={description(workshop.stage)}
    on.pointerdown={pointer.press(event)}
    on.pointermove={pointer.move(event)}
    on.pointerup={pointer.release(event)}
    on.pointercancel={pointer.interrupt(event)}
    on.contextmenu={event.prevent_default()}
    on.mount={await animate(element)}
  ></canvas>
}
