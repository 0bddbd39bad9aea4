import icons { Icon }
import widgets/toasts
import ./rules/glove { Glove }
import ./state/keeper
import ./state/pointer
import ./state/sound
import ./state/workshop
import ./views/dip_panel { CleanMoldButton, DipPanel }
import ./views/fill_panel { FillPanel, KnotButton, NewGloveButton }
import ./views/gauges { BandButton }
import ./views/play_panel { PlayPanel, UntieButton }
import ./views/scene { Scene }
import ./views/trick_list { NextTrick }
import ./world/toy { Toy }

// These cover every handler, task and frame, including any that's added later. Only the controls
// for the job can change a band or the knot, and only by way of the keeper's function for it.
// Everything else that can be done to a Toy is proved to leave both alone.
claim never uses Glove.set_band except [BandButton, pointer.press, pointer.release]
claim never uses Glove.set_band except [keeper.set_band]
claim never uses Glove.untie except [UntieButton]
claim never uses Glove.untie except [keeper.untie]
claim never uses Glove.knot except [KnotButton, keeper.take_ready_made]
claim never uses Glove.knot except [keeper.knot, keeper.take_ready_made]

// Nor can anything get around them by swapping in another glove, or by throwing this one away.
claim never uses Toy.new except [DipPanel]
claim never uses glove.peel except [DipPanel]
claim never uses keeper.discard except [CleanMoldButton, NewGloveButton]
claim never uses workshop.start_over except [CleanMoldButton, NewGloveButton]

view Page() {
  <main on.click={sound.prepare()}>
    <header>
      <h1>"A Glove Full of Water"</h1>
      <button
        class="ghost icon"
        aria-label="Sound"
        aria-pressed={sound.is_on}
        on.click={sound.toggle()}
      >
        <Icon name={if sound.is_on { icons.volume_2 } else { icons.volume_x }}/>
      </button>
      <ol class="steps">
        for stage in workshop.Stage.all {
          <li aria-current={stage == workshop.stage}>{stage.label}</li>
        }
      </ol>
    </header>
    <div class="scene"><Scene/><NextTrick/></div>
    <div class="panel" tabindex="-1">
      match workshop.stage {
        :dipping => <DipPanel/>
        :filling => <FillPanel/>
        :playing => <PlayPanel/>
      }
    </div>
    <toasts.ToastList/>
  </main>
}
