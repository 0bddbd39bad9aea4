// The player's moves, and the hold that they keep on the glove from one tick to the next.
part of toy

pub const button_squeeze_seconds = 3.0

// Evening out lasts this long even once the balloons are gone, while any swinging dies down.
const evening_seconds = 3.0

pub type Move =
  | pour(Pouring)
  | squeeze(part: Part, seconds: F64?)
  | drag(part: Part, to: Vec)
  | perform(Stunt)
  | even_out
  | toggle_cord
  | let_go

// What the player is doing to the glove. A squeeze that a button began ends by itself.
type Hold =
  | free
  | squeezing(grip: Grip, seconds: F64?)
  | dragging(Pull)
  | performing(Stunt)
  | evening_out

pub fn Toy.handle(edit self, move: Move) {
  match move {
    :pour(pouring) => @pour(pouring)
    :squeeze(part, seconds) => @squeeze(part, seconds: seconds)
    :drag(part, to) => @drag(part, to)
    :perform(stunt) => @perform(stunt)
    :even_out => @even_out()
    :toggle_cord => @toggle_cord()
    :let_go => @let_go()
  }
}

pub fn Toy.pour(edit self, pouring: Pouring) {
  if not @glove.is_knotted() { @faucet.pour(pouring) }
}

pub fn Toy.toggle_cord(edit self) { @is_hung = not @is_hung }

pub fn Toy.squeeze(edit self, part: Part, seconds: F64? = none) {
  // Tongs that are already on this part keep the pressure that they have built up.
  grip = match @grip() {
    some(closed) if closed.part == part => closed
    else => Grip(part, @glove.chamber(part))
  }

  @take_hold(:squeezing(grip, seconds))
}

pub fn Toy.drag(edit self, part: Part, to: Vec) {
  in_reach = to.max(plane.zero).min(vec(plane.scene_width, plane.counter_top))
  @take_hold(:dragging(Pull { part, to: in_reach }))
}

pub fn Toy.perform(edit self, stunt: Stunt) { @take_hold(:performing(stunt)) }

pub fn Toy.even_out(edit self) { @take_hold(:evening_out) }

pub fn Toy.let_go(edit self) { @take_hold(:free) }

fn Toy.take_hold(edit self, hold: Hold) {
  @hold = hold
  @seconds_held = 0.0
}

pub fn Toy.seconds_left_alone(self) -> F64 {
  if @hold is :free { @seconds_held } else { 0.0 }
}

pub fn Toy.pinch(self, part: Part) -> F64 { @pinches[part.number()] }

fn Toy.grip(self) -> Grip? {
  if @hold is :squeezing(grip, _) { grip } else { none }
}

fn Toy.pull(self) -> Pull? {
  match @hold {
    :dragging(pull) => pull
    :performing(stunt) => stunt.pull(@seconds_held, @duck.position)
    else => none
  }
}

fn Toy.squeeze_on(self, part: Part) -> F64 {
  if @grip() is some(grip) and grip.part == part { grip.pressure } else { 0.0 }
}

fn Toy.move_hands(edit self) {
  @seconds_held += tick
  if @hold is :squeezing(_, some(seconds)) and @seconds_held > seconds { @let_go() }
  if @hold is :performing(stunt) and @seconds_held > stunt.seconds { @let_go() }
  if @hold is :evening_out and @seconds_held > evening_seconds { @let_go() }
  if edit @hold is :squeezing(grip, _) { grip.tighten(@glove.chamber(grip.part)) }
}

fn Toy.trail_pinches(edit self) {
  claim identical(self, Toy { ..old self, pinches: @pinches })

  for i, part in mold.parts {
    (goal, lag) = if @grip()?.part == part { (1.0, 0.6) } else { (0.0, 0.08) }
    @pinches[i] = plane.mix(@pinches[i], goal, tick / lag)
  }
}
