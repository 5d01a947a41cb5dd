// The page: a picture of the mine, with its figures and controls underneath.
import browser
import widgets/toasts
import widgets/tooltips
import ./page/game
import ./page/panel { Panel }

view Page() {
  <main class="dark">
    <div class="stage">
      <canvas
        role="img"
        aria-label="An open mine with striped terraces."
        on.mount={game.show_on(element)}
      ></canvas>
      <header><h1>"Trucks in the Striped Pit"</h1></header>
      if game.has_gpu == false {
        <p class="notice">"The picture needs a browser that has WebGPU."</p>
      }
    </div>
    <Panel/>
    <toasts.ToastList/>
    <tooltips.Tooltips/>
  </main>
}
