// The Crystal Cluster Pen: each rough stroke hardens into a faceted crystal.
import site
import widgets/shortcuts
import widgets/toasts
import widgets/tooltips
import ./pointer/scroll_lock { LockableMain }
import ./state/commands
import ./state/printer
import ./views/bar { Bar }
import ./views/card { Card }
import ./views/palette { Palette, StrokeKey }
import ./views/print_dialog { PrintDialog }
import ./views/shading { Shading }
import ./views/sheet { Sheet }

const config = site.Config { wasm: ["site/src/drawing/figure", "site/src/printing/print"] }

view Page() {
  var keys = shortcuts.Listener()

  <LockableMain
    class="studio light"
    on.keydown={
      if @keys.press(event, commands.keyed + commands.aliases) is some(command) {
        commands.run(command)
      }
    }
  >
    <Bar/>
    <div class="side minerals"><Palette/><StrokeKey/></div>
    <Sheet/>
    <div class="side settings"><Shading/><Card/></div>
    if printer.is_open { <PrintDialog/> }
    <toasts.ToastList/>
    <tooltips.Tooltips/>
  </LockableMain>
}
