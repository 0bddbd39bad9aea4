import icons { Icon }
import ../rules/mold { Finger }
import ../state/pointer
import ../state/workshop
import ./fill_panel { NewGloveButton }
import ./gauges { Gauges }
import ./hump_chart { HumpChart }
import ./trick_list { TrickList }

fn news(balloons: [Finger], has_enough: Bool) -> Text {
  names = balloons.map(finger => "the {finger.label}")
  match names {
    [] if not has_enough => "No finger has ballooned. It may need more water."
    [] => "No finger has ballooned."
    [only] => "Look at {only} go!"
    else => "Look at {names[..names.size - 1].join(", ")} and {names[names.size - 1]} go!"
  }
}

pub view PlayPanel() {
  live drops = workshop.toy?.glove.water() else 0

  <section class="stack tight">
    <hgroup>
      <h2>"{@drops.with_noun("drop", "drops")}, knotted in"</h2>
      <p>
        "Press and hold any part to squeeze it. Drag it to swing it about. Drag a band onto a finger to seal it, and tap the band to take it off."
      </p>
    </hgroup>
    <Playthings/>
    <TrickList/>
    <div class="row">
      <UntieButton/>
      <NewGloveButton/>
    </div>
  </section>
}

fn even_out() {
  pointer.give_up_the_glove()
  workshop.even_out()
}

// The buttons and figures for the glove in the scene, which may be a game's.
pub view Playthings() {
  live has_enough = workshop.toy?.glove.has_enough_water() else false
  live balloons = workshop.toy?.glove.balloons() else []
  live is_hung = workshop.toy?.is_hung else true

  <div class="actions moves">
    <button class="primary" on.click={workshop.squeeze_for_a_while(:palm)}>
      <Icon name={icons.grab}/>"Squeeze"
    </button>
    <button on.click={workshop.perform(:wave)}>"Wave"</button>
    <button on.click={workshop.perform(:slap)}>"Slap"</button>
    <button on.click={workshop.toggle_cord()}>
      if @is_hung { "Drop" } else { "Hang up" }
    </button>
    <button on.click={even_out()}>"Even it out"</button>
  </div>
  <p role="status" class="news">{news(@balloons, @has_enough)}</p>
  <HumpChart/>
  <Gauges/>
}

pub view UntieButton() {
  <button class="link" on.click={workshop.untie()}>"Untie it"</button>
}

expect news([], false) == "No finger has ballooned. It may need more water."

expect news([:thumb, :index, :ring], true)
  == "Look at the thumb, the index finger and the ring finger go!"
