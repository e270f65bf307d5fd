// The Crystal Cluster Pen: each rough stroke hardens into a faceted crystal.
import icons { Icon }
import widgets/toasts
import ./state/cluster
import ./state/pen
import ./views/palette { Palette, StrokeKey }
import ./views/sheet { Sheet }

view Page() {
  <main class="studio light" on.keydown.escape={pen.abandon()}>
    <header>
      <h1>"The Crystal Cluster Pen"</h1>
      <button on.click={cluster.clear()}><Icon name={icons.file}/>"Blank sheet"</button>
    </header>
    <div class="side minerals"><Palette/><StrokeKey/></div>
    <Sheet/>
    <toasts.ToastList/>
  </main>
}
