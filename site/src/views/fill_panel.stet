import icons { Icon }
import ../rules/chamber { brim }
import ../rules/glove { plump }
import ../state/presses
import ../state/workshop

fn advice(drops: Int, has_enough: Bool) -> Str {
  if drops == 0 { return "It's empty." }
  if drops < plump {
    return "It's still floppy. More water makes a better balloon."
  }

  if not has_enough {
    return "It's plump, but rubber this thick needs more water to keep a balloon."
  }

  if drops < brim { "It's plump, and ready to knot." } else { "It's full to the brim." }
}

fn toggle_spilling() {
  if workshop.toy?.faucet.pouring == :spilling { presses.close_after_stop_spilling() }
  workshop.toggle_pouring(:spilling)
}

pub view FillPanel() {
  live drops = workshop.toy?.glove.water() else 0
  live has_enough = workshop.toy?.glove.has_enough_water() else false
  live pouring = workshop.toy?.faucet.pouring else :stopped

  <section class="stack">
    <hgroup>
      <h2>"Fill it at the faucet"</h2>
      <p>
        "Tap the faucet to turn it on and off. Once you knot the wrist, not a drop gets in or out."
      </p>
    </hgroup>
    <p class="total">{@drops.with_noun("drop", "drops")}</p>
    <progress aria-label="Water in the glove" value={@drops} max={brim}></progress>
    <p role="status" class="advice">{advice(@drops, @has_enough)}</p>
    <div class="actions">
      <button
        class.primary={not @has_enough}
        disabled={@drops == brim}
        on.click={workshop.toggle_pouring(:filling)}
      >
        <Icon name={icons.droplets}/>
        if @pouring == :filling { "Stop the faucet" } else { "Run the faucet" }
      </button>
      <KnotButton drops={@drops} has_enough={@has_enough}/>
    </div>
    <div class="row">
      <button
        class="link"
        disabled={(workshop.toy?.glove.loose_water() else 0) == 0}
        on.click={toggle_spilling()}
      >
        if @pouring == :spilling { "Stop spilling" } else { "Spill some out" }
      </button>
      <NewGloveButton/>
    </div>
  </section>
}

pub view KnotButton(drops: Int, has_enough: Bool) {
  <button class.primary={has_enough} disabled={drops == 0} on.click={workshop.knot()}>
    <Icon name={icons.ribbon}/>"Knot the wrist"
  </button>
}

pub view NewGloveButton() {
  <button class="link" on.click={workshop.start_over()}>"Dip a new glove"</button>
}
