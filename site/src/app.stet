import icons { Icon }
import widgets/toasts
import ./rules/glove { Glove }
import ./state/best_score
import ./state/keeper
import ./state/pointer
import ./state/presses
import ./state/referee
import ./state/sound
import ./state/workshop
import ./views/dip_panel { CleanMoldButton, DipPanel }
import ./views/fill_panel { FillPanel, KnotButton, NewGloveButton }
import ./views/game_form { GameForm }
import ./views/game_panel { BackButton, CallButton, GamePanel, NextButton, Scoreboard }
import ./views/gauges { BandButton }
import ./views/play_panel { PlayPanel, UntieButton }
import ./views/scene { Scene }
import ./views/trick_list { NextTrick }
import ./world/game { Game }
import ./world/toy { Toy }
import ./world/trial { Trial }

// These cover every handler, task and frame, including any that's added later. Only the controls
// for the job can change a band or the knot, and only by way of the keeper's function for it.
// Everything else that can be done to a Toy is proved to leave both alone. Trial.new knots and
// bands only the glove that it's making for a game.
claim never uses Glove.set_band except [BandButton, pointer.press, pointer.release, Trial.new]
claim never uses Glove.set_band except [keeper.set_band, referee.set_band, Trial.new]
claim never uses keeper.set_band except [workshop.set_band]
claim never uses referee.set_band except [workshop.set_band]
claim never uses Glove.untie except [UntieButton]
claim never uses Glove.untie except [keeper.untie]
claim never uses Glove.knot except [KnotButton, keeper.take_ready_made, Trial.new]
claim never uses Glove.knot except [keeper.knot, keeper.take_ready_made, Trial.new]

// Nor can anything get around them by swapping in another glove, or by throwing this one away.
claim never uses Toy.new except [DipPanel, Trial.new]
claim never uses glove.peel except [DipPanel, Trial.new]
claim never uses keeper.discard except [CleanMoldButton, NewGloveButton]
claim never uses workshop.start_over except [CleanMoldButton, NewGloveButton]

// The same goes for a game and its gloves.
claim never uses Trial.new except [Game.new, Game.next]
claim never uses Game.next except [NextButton]
claim never uses Game.call except [CallButton, pointer.release]
claim never uses Game.new except [referee.start]
claim never uses referee.start except [GameForm]
claim never uses referee.stop except [BackButton]

// The best score is all that's saved, and only the game that was played can set it.
claim never uses Storage.set except [best_score.record]
claim never uses best_score.record except [referee.advance]

view Page() {
  <main on.mount={presses.watch()} on.click={sound.prepare()}>
    <header>
      <h1>"A Glove Full of Water"</h1>
      <button
        class="ghost icon"
        aria-label="Sound"
        aria-pressed={sound.is_on}
        on.click={sound.toggle()}
      >
        <Icon name={if sound.is_on { icons.volume_2 } else { icons.volume_x }}/>
      </button>
      if referee.game is some(game) {
        <Scoreboard game={game}/>
      } else {
        <GameForm label="Which finger?"/>
        <ol class="steps">
          for stage in workshop.Stage.all {
            <li aria-current={stage == workshop.stage}>{stage.label}</li>
          }
        </ol>
      }
    </header>
    <div class="scene">
      <Scene/>
      if referee.game is none { <NextTrick/> }
    </div>
    <div class="panel" tabindex="-1">
      match workshop.stage {
        _ if referee.game is some(game) => <GamePanel key={game.round} game={game}/>
        :dipping => <DipPanel/>
        :filling => <FillPanel/>
        :playing => <PlayPanel/>
      }
    </div>
    <toasts.ToastList on.pointerup={presses.close_after_toast()}/>
  </main>
}
