// Which screen is up. Whatever has to happen when a new one comes up restarts on a value here.
import ./referee
import ./workshop { Stage }

pub type Screen = step(Stage) | round(Int) | summary

pub live current: Screen = match @on_canvas {
  :round(_) if referee.is_summed_up => :summary
  else => @on_canvas
}

// The summary replaces only the panel, and the canvas goes on showing the last round.
pub live on_canvas: Screen = match referee.round {
  some(round) => :round(round)
  none => :step(workshop.stage)
}
