import ./state/workshop
import ./views/dip_panel { DipPanel }
import ./views/fill_panel { FillPanel }
import ./views/play_panel { PlayPanel }
import ./views/scene { Scene }

view Page() {
  <main>
    <header>
      <h1>"A Glove Full of Water"</h1>
      <ol class="steps">
        for stage in workshop.Stage.all {
          <li aria-current={stage == workshop.stage}>{stage.label}</li>
        }
      </ol>
    </header>
    <div class="scene"><Scene/></div>
    <div class="panel" tabindex="-1">
      match workshop.stage {
        :dipping => <DipPanel/>
        :filling => <FillPanel/>
        :playing => <PlayPanel/>
      }
    </div>
  </main>
}
