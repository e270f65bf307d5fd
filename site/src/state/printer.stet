// The settings for a print, which the browser keeps, and the making of one.
import storage
import worker
import ../printing/paper { Settings }
import ../printing/print { Print, most_strokes }
import ./picture
import ./record { Record }

live saved = storage.slot("print", Settings {})

pub live settings = @saved.value
pub var is_open = false

pub fn remember(chosen: Settings) { @saved.set(chosen) }
pub fn set_open(is_on: Bool) { @is_open = is_on }

// A print, with the record of what it was made from.
pub type Outcome = made(Print, Record) | refused(Text)

// A fine print takes a second or two, so it's made in a worker, and the page goes on answering.
pub fn prepare(drawn: Record, chosen: Settings) -> Outcome {
  recipe = drawn.recipe()
  answer = await worker.run(() => print.make(recipe, chosen))
  match take answer {
    some(some(made)) => :made(made, drawn.on_paper(chosen))
    some(none) =>
      :refused("That's more than {most_strokes.with_commas()} strokes and dots. Use a wider pen.")
    none => :refused("Part of the page didn't load. Check the connection, and try again.")
  }
}

pub fn save(made: Print, drawn: Record) {
  picture.download("crystal-cluster-print.svg", made.svg(), drawn)
}
