// What the buttons and the keys can ask for.
import vectors { vec2 }
import widgets/shortcuts { Keys }
import widgets/toasts
import ../minerals/crystal { Crystal }
import ../minerals/specimen
import ../pointer/gesture { Tool }
import ./choices
import ./cluster
import ./picture
import ./portfolio { EarlierSheet }
import ./printer
import ./record { Record, Refusal }
import ./viewpoint

pub type Command =
  | undo
  | redo
  | clear
  | grow
  | bring_back(EarlierSheet)
  | open(Record)
  | let_go
  | select_next
  | remove
  | take_up(Tool)
  | turn(yaw: F64, pitch: F64)
  | zoom(factor: F64)
  | spin
  | fit
  | reset_view
  | save(is_tinted: Bool)
  | set_up_print

pub const keyed: List<shortcuts.Command<Command>> = [
  shortcut(:take_up(:draw), "Draw", "d"),
  shortcut(:take_up(:turn), "Turn", "t"),
  shortcut(:take_up(:move), "Move", "m"),
  shortcut(:turn(-10.0, 0.0), "Turn left", "left"),
  shortcut(:turn(10.0, 0.0), "Turn right", "right"),
  shortcut(:turn(0.0, -10.0), "Tip back", "up"),
  shortcut(:turn(0.0, 10.0), "Tip forward", "down"),
  shortcut(:spin, "Spin", "s"),
  shortcut(:zoom(1.25), "Zoom in", "plus"),
  shortcut(:zoom(0.8), "Zoom out", "-"),
  shortcut(:fit, "Fit to the sheet", "f"),
  shortcut(:reset_view, "Reset the view", "0"),
  shortcut(:select_next, "Select the next crystal", "n"),
  shortcut(:remove, "Remove it", "backspace"),
  shortcut(:let_go, "Let go", "escape"),
  shortcut(:undo, "Undo", "mod+z"),
  shortcut(:redo, "Redo", "mod+shift+z"),
  shortcut(:save(false), "Save as line art", "mod+s"),
]

// Other keys that people try for the same things.
pub const aliases: List<shortcuts.Command<Command>> = [
  shortcut(:remove, "Remove it", "delete"),
  shortcut(:redo, "Redo", "mod+y"),
  shortcut(:zoom(1.25), "Zoom in", "="),
]

fn shortcut(id: Command, label: Str, keys: Keys) -> shortcuts.Command<Command> {
  shortcuts.Command { id, label, keys }
}

pub fn run(command: Command) {
  // A key may come in the middle of a drag, which couldn't go on once the sheet had changed.
  gesture.abandon()
  match command {
    :undo => cluster.step_back()
    :redo => cluster.step_forward()
    :clear => start_over([])
    :grow => start_over(specimen.grow(choices.mineral, Random.below(1_000_000)))
    :bring_back(sheet) => {
      cluster.bring_back(sheet, viewpoint.current)
      viewpoint.go_to(sheet.camera)
    }
    :open(drawn) => open(drawn)
    :let_go => {
      cluster.select(none)
      viewpoint.set_spinning(false)
    }
    :select_next => cluster.select_next()
    :remove => cluster.remove_selected()
    :take_up(tool) => gesture.take_up(tool)
    :turn(yaw, pitch) => viewpoint.turn_by(yaw, pitch)
    :zoom(factor) => viewpoint.zoom_by(factor, vec2(0.0, 0.0))
    :spin => viewpoint.set_spinning(not viewpoint.is_spinning)
    :fit => viewpoint.fit(picture.seen.corners())
    :reset_view => viewpoint.reset()
    :save(is_tinted) => picture.save(is_tinted)
    :set_up_print => {
      // The preview would never catch up with a spinning cluster.
      viewpoint.set_spinning(false)
      printer.set_open(true)
    }
  }
}

pub action open_file(file: File) {
  queue if running

  drawn = await read_record(file) catch refusal {
    message = "{Files.name(file)} wasn't opened. {record.reason(refusal)}"
    return toasts.show(message, kind: :error, duration: 10s)
  }

  run(:open(drawn))
}

fn read_record(file: File) -> Record {
  head = await Files.read_bytes(Files.slice(file, 0, record.head_size)) else fail Refusal.unreadable
  record.check_head(head)
  record.read(await Files.read_bytes(file) else fail Refusal.unreadable)
}

fn open(drawn: Record) {
  recipe = drawn.recipe()
  cluster.open(recipe.crystals, viewpoint.current)
  viewpoint.go_to(drawn.camera)
  choices.move_lamp(recipe.light)
  choices.choose_style(recipe.style)
  choices.set_overshoot(recipe.overshoot)
  if drawn.paper is some(settings) { printer.remember(settings) }
}

fn start_over(take crystals: List<Crystal>) {
  cluster.start_over(crystals, viewpoint.current)
  viewpoint.reset()
}
