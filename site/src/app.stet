import icons { Icon }
import widgets/toasts
import ./state/sound
import ./state/workshop
import ./views/dip_panel { DipPanel }
import ./views/fill_panel { FillPanel }
import ./views/play_panel { PlayPanel }
import ./views/scene { Scene }

view Page() {
  <main on.click={sound.prepare()}>
    <header>
      <h1>"A Glove Full of Water"</h1>
      <button
        class="ghost icon"
        aria-label="Sound"
        aria-pressed={sound.is_on}
        on.click={sound.toggle()}
      >
        <Icon name={if sound.is_on { icons.volume_2 } else { icons.volume_x }}/>
      </button>
      <ol class="steps">
        for stage in workshop.Stage.all {
          <li aria-current={stage == workshop.stage}>{stage.label}</li>
        }
      </ol>
    </header>
    <div class="scene"><Scene/></div>
    <div class="panel" tabindex="-1">
      match workshop.stage {
        :dipping => <DipPanel/>
        :filling => <FillPanel/>
        :playing => <PlayPanel/>
      }
    </div>
    <toasts.ToastList/>
  </main>
}
