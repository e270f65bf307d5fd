// What the buttons and the keys can ask for.
import widgets/shortcuts { Keys }
import ../minerals/specimen
import ./choices
import ./cluster
import ./pen

pub type Command = undo | redo | clear | grow | let_go

pub const keyed: List<shortcuts.Command<Command>> = [
  shortcut(:let_go, "Let go", "escape"),
  shortcut(:undo, "Undo", "mod+z"),
  shortcut(:redo, "Redo", "mod+shift+z"),
]

fn shortcut(id: Command, label: Str, keys: Keys) -> shortcuts.Command<Command> {
  shortcuts.Command { id, label, keys }
}

pub fn run(command: Command) {
  // A key may come in the middle of a drag, which couldn't go on once the sheet had changed.
  pen.abandon()
  match command {
    :undo => cluster.step_back()
    :redo => cluster.step_forward()
    :clear => cluster.change_to([])
    :grow => cluster.change_to(specimen.grow(choices.mineral, Random.below(1_000_000)))
    :let_go => {}
  }
}
