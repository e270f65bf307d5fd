// The settings for a print, beside a preview of it.
import extra/zoomable { Zoomable }
import widgets/dialog
import ../printing/paper { Entries, Format }
import ../printing/print { Print }
import ../state/picture
import ../state/printer { Outcome }
import ./figures { TintPath }

pub view PrintDialog() {
  var entries = printer.settings.entries()

  // It's none while the print is being laid out.
  var outcome: Outcome? = none
  live drawn = picture.current_record()

  task lay_out {
    restart on @entries, @drawn

    // A press of Save that's still waiting was for the print as it was.
    save.stop()
    @outcome = none
    settings = @entries.read() catch mistake { return refuse(paper.reason(mistake)) }
    record = @drawn else return refuse(picture.nothing_to_save)

    // More of a number may be coming.
    await sleep(150ms)
    @outcome = await printer.prepare(record, settings)
  }

  fn refuse(reason: Str) { @outcome = Outcome.refused(reason) }

  // This waits for an entry to be finished, or typing a width of 421 would leave one of 42.
  fn remember() {
    printer.remember(@entries.read() catch _ { return })
  }

  fn close() {
    remember()
    printer.set_open(false)
  }

  action save() {
    skip if running

    await until @outcome is not none
    if @outcome is some(:made(made, record)) {
      printer.save(made, record)
      close()
    }
  }

  <dialog.Dialog class="printing" aria-label="Save for print" on.close={close()}>
    <h2>"Save for print"</h2>
    <Fields entries={edit @entries} on.finish={remember()}/>
    <div class="stage">
      match @outcome {
        none => <span class="spinner"></span>
        some(:made(made, _)) => <Preview made={made}/>
        some(:refused(reason)) => <p class="alert danger" role="alert">{reason}</p>
      }
    </div>
    <footer>
      <p role="status">
        if @outcome is some(:made(made, _)) { {tally(made)} }
      </p>
      <button on.click={close()}>"Close"</button>
      <button class="primary" disabled={@outcome is some(:refused(_))} on.click={save()}>
        "Save print"
      </button>
    </footer>
  </dialog.Dialog>
}

fn tally(made: Print) -> Text {
  tenths = (made.ink_length * 10.0).round().to_int_clamped()
  "{made.count.with_commas()} strokes and dots, {(tenths / 10).with_commas()}.{tenths % 10} mm of ink"
}

view Preview(made: Print) {
  (width, height) = (made.settings.width, made.settings.height)

  <Zoomable label="Preview" fills={true}>
    <svg
      class="print"
      viewBox="0 0 {width} {height}"
      role="img"
      aria-label="The paper as it will be saved"
    >
      <rect width={width} height={height}/>
      <g stroke-width={made.settings.pen}>
        for index, tint in made.tints key index { <TintPath tint={tint}/> }
      </g>
      <g fill="none" stroke="black">
        for index, ink in made.inks key index {
          <path class={ink.nib.name} d={ink.data} stroke-width={made.width_of(ink.nib)}/>
        }
      </g>
    </svg>
  </Zoomable>
}

view Fields(edit entries: Entries, on.finish) {
  fn choose(chosen: Entries) {
    @entries = chosen
    on.finish()
  }

  <div class="fields">
    <div class="segmented" role="group" aria-label="Paper">
      for format in Format.all {
        <button
          aria-pressed={@entries.has_format(format)}
          on.click={choose(@entries.with_format(format))}
        >
          {format.title}
        </button>
      }
    </div>
    <div class="segmented" role="group" aria-label="Way round">
      <button aria-pressed={not @entries.is_sideways()} on.click={choose(@entries.turned(false))}>
        "Upright"
      </button>
      <button aria-pressed={@entries.is_sideways()} on.click={choose(@entries.turned(true))}>
        "Sideways"
      </button>
    </div>
    <Length label="Width" length={edit @entries.width} on.finish={on.finish()}/>
    <Length label="Height" length={edit @entries.height} on.finish={on.finish()}/>
    <Length label="Margin" length={edit @entries.margin} on.finish={on.finish()}/>
    <Length label="Pen" length={edit @entries.pen} on.finish={on.finish()}/>
    <label class="tints">
      <input
        type="checkbox"
        role="switch"
        checked={edit @entries.is_tinted}
        on.change={on.finish()}
      />
      "Tints"
    </label>
  </div>
}

view Length(label: Str, edit length: F64?, on.finish) {
  <label>
    "{label} (mm)"
    <input inputmode="decimal" value={edit @length} on.change={on.finish()}/>
  </label>
}
