import ./views/dip_panel { DipPanel }
import ./views/scene { Scene }

view Page() {
  <main>
    <header>
      <h1>"A Glove Full of Water"</h1>
    </header>
    <div class="scene"><Scene/></div>
    <div class="panel"><DipPanel/></div>
  </main>
}
