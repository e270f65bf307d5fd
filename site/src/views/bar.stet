// The title, and the buttons that act on the whole sheet.
import icons { Icon }
import uploads
import widgets/menus
import widgets/shortcuts
import ../drawing/caption
import ../state/choices
import ../state/cluster
import ../state/commands { run }
import ./tools { IconButton }

pub view Bar() {
  <header>
    <h1>"The Crystal Cluster Pen"</h1>
    <KeysHelp/>
    <IconButton label="Undo" disabled={not cluster.can_undo} on.click={run(:undo)}>
      <Icon name={icons.undo_2}/>
    </IconButton>
    <IconButton label="Redo" disabled={not cluster.can_redo} on.click={run(:redo)}>
      <Icon name={icons.redo_2}/>
    </IconButton>
    <EarlierSheets/>
    <button class="ghost" on.click={run(:clear)}><Icon name={icons.file}/>"Blank sheet"</button>
    <button
      class="ghost"
      data-tip="Start over with a random cluster of {choices.mineral.name}"
      on.click={run(:grow)}
    >
      <Icon name={icons.sparkles}/>"Surprise me"
    </button>
    <uploads.FileButton
      class="ghost"
      accept=".svg,image/svg+xml"
      multiple={false}
      on.files={for file in value { commands.open_file(file) }}
    >
      <Icon name={icons.upload}/>"Open"
    </uploads.FileButton>
    <menus.Menu class="primary" disabled={cluster.crystals.is_empty()}>
      view label() { <Icon name={icons.download}/>"Save" }
      <menus.MenuItem on.click={run(:save(is_tinted: false))}>"Line art (SVG)"</menus.MenuItem>
      <menus.MenuItem on.click={run(:save(is_tinted: true))}>"Tinted plate (SVG)"</menus.MenuItem>
      <menus.MenuItem on.click={run(:set_up_print)}>"For print"</menus.MenuItem>
    </menus.Menu>
  </header>
}

view EarlierSheets() {
  <menus.Menu
    class="ghost icon"
    aria-label="Earlier sheets"
    data-tip="Earlier sheets"
    popup_class="sheets"
    disabled={cluster.earlier_sheets.is_empty()}
  >
    view label() { <Icon name={icons.folder_open}/> }
    for index, sheet in cluster.earlier_sheets key index {
      <menus.MenuItem on.click={run(:bring_back(sheet))}>
        {caption.of(sheet.crystals)}
      </menus.MenuItem>
    }
  </menus.Menu>
}

view KeysHelp() {
  <menus.Popover
    class="ghost icon wide-only"
    aria-label="Keys"
    data-tip="Keys"
    popup_label="Keys and gestures"
    popup_class="keys"
  >
    view label() { <Icon name={icons.keyboard}/> }
    <p>"With any tool, hold Shift or the right button and drag to turn the cluster."</p>
    <shortcuts.Sheet commands={commands.keyed}/>
  </menus.Popover>
}
