// The page: a picture of the mine, with its figures and controls underneath.
import widgets/toasts
import widgets/tooltips
import ./page/panel { Panel }
import ./page/stage { Stage }

view Page() {
  <main class="dark">
    <Stage/>
    <Panel/>
    <toasts.ToastList/>
    <tooltips.Tooltips/>
  </main>
}
