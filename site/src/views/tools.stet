// The buttons along the top of the sheet.
import icons { Icon }
import ../pointer/gesture { Tool }
import ../state/commands { run }
import ../state/viewpoint

pub view Tools() {
  <div class="tools">
    <div class="segmented" role="group" aria-label="Tool">
      <ToolButton tool={:draw}><Icon name={icons.pen_tool}/></ToolButton>
      <ToolButton tool={:turn}><Icon name={icons.rotate_3d}/></ToolButton>
      <ToolButton tool={:move}><Icon name={icons.hand}/></ToolButton>
    </div>
    <div class="view-buttons" role="group" aria-label="View">
      <IconButton label="Spin" aria-pressed={viewpoint.is_spinning} on.click={run(:spin)}>
        <Icon name={if viewpoint.is_spinning { icons.pause } else { icons.play }}/>
      </IconButton>
      <IconButton label="Fit to the sheet" on.click={run(:fit)}>
        <Icon name={icons.scan}/>
      </IconButton>
      <IconButton label="Reset the view" on.click={run(:reset_view)}>
        <Icon name={icons.rotate_ccw}/>
      </IconButton>
    </div>
  </div>
}

view ToolButton(tool: Tool, children: view()) {
  <button aria-pressed={gesture.tool == tool} on.click={run(:take_up(tool))}>
    children() {tool.title}
  </button>
}

pub view IconButton(label: Str, children: view(), ...button) {
  <button class="ghost icon" aria-label={label} data-tip={label} ...>children()</button>
}
