import icons { Icon }
import ../paint/skin { Latex }
import ../rules/mold { Part }
import ../state/workshop

pub view DipPanel() {
  live is_covered = workshop.workbench.mold.is_covered()

  <section class="stack">
    <hgroup>
      <h2>"Dip the mold"</h2>
      <p>
        "Drag it into the vat. Each part that goes right under gets a coat, up to {mold.max_coats}. "
        "Then tap a finger to soap it and dip again, and it stays thin while the rest thicken. Thin rubber balloons sooner."
      </p>
    </hgroup>
    <div class="swatches row" role="group" aria-label="Latex color">
      for latex in Latex.all {
        <button
          class="plain"
          style.background-color="hsl({latex.hue} 96% 62%)"
          aria-label={latex.label}
          aria-pressed={latex == workshop.latex}
          on.click={workshop.choose_latex(latex)}
        ></button>
      }
    </div>
    <div class="coats">
      for part in mold.parts key part.number() { <SoapButton part={part}/> }
    </div>
    <div class="actions">
      <button class.primary={not @is_covered} on.click={workshop.dip()}>
        <Icon name={icons.arrow_down_to_line}/>"Dip"
      </button>
      <button
        class.primary={@is_covered}
        disabled={not @is_covered or not workshop.workbench.is_at_rest()}
        on.click={workshop.peel()}
      >
        <Icon name={icons.hand}/>"Peel it off"
      </button>
    </div>
    if not @is_covered {
      <small class="muted">"Every part needs a coat before you can peel it off."</small>
    }
    <div class="row">
      <CleanMoldButton/>
      <button class="link" on.click={workshop.take_ready_made()}>"Skip to a filled glove"</button>
    </div>
  </section>
}

pub view CleanMoldButton() {
  <button class="link" on.click={workshop.start_over()}>"Clean the mold"</button>
}

view SoapButton(part: Part) {
  live coats = workshop.workbench.mold.coats(part)
  live is_soaped = workshop.workbench.is_soaped(part)

  <button
    class="plain"
    aria-label="Soap the {part.label()}"
    aria-describedby="coats-{part.number()}"
    aria-pressed={@is_soaped}
    on.click={workshop.toggle_soap(part)}
  >
    <strong>{part.label()}</strong>
    <span id="coats-{part.number()}">
      if @coats == 0 { "bare" } else { {@coats.with_noun("coat", "coats")} }
    </span>
    <small>
      <Icon name={icons.bubbles}/> if @is_soaped { "soaped" } else { "soap it" }
    </small>
  </button>
}
