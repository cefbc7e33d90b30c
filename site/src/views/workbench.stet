// The tools, and the painting and its raised version below them.
import icons { Icon }
import ../drawing/drawing
import ../rules/grid
import ../state/painting { Tool }
import ../state/studio
import ./easel { Easel }
import ./preview { Preview }
import ./tracing { PhotoControls, PhotoOverlay }

table Showing | label: Str {
  both        | "Both"
  painting    | "Painting"
  raised      | "Raised"
}

pub view Workbench() {
  var showing = Showing.both
  live page = drawing.page_for(studio.current.paint)

  <div class="toolbar">
    if @showing != :raised { <Tools/><PhotoControls/> }
    <div class="segmented end" role="group" aria-label="Show">
      for choice in Showing.all {
        <button aria-pressed={@showing == choice} on.click={@showing = choice}>
          {choice.label}
        </button>
      }
    </div>
  </div>
  <div class="sheets" style.--shape={F64(@page.right - @page.left) / F64(@page.bottom - @page.top)}>
    if @showing != :raised { <PaintingSheet/> }
    if @showing != :painting { <RaisedSheet/> }
  </div>
}

view Tools() {
  <div class="segmented" role="group" aria-label="Tool">
    for tool in Tool.all {
      <button
        data-tip={tool.label}
        data-tip-keys={tool.shortcut.upper_ascii()}
        aria-pressed={painting.tool == tool}
        on.click={painting.choose_tool(tool)}
      >
        <Icon name={icon_for(tool)}/>{tool.label}
      </button>
    }
  </div>
  <label class="width">
    <input
      type="range"
      aria-label="Brush width"
      min="2"
      max="24"
      disabled={painting.tool is :shape | :fill}
      value={painting.brush_width}
      on.input={painting.set_brush_width(value)}
    />
    <span>{grid.in_millimeters(painting.brush_width)}</span>
  </label>
}

table icon_for(tool: Tool) -> icons.Drawing {
  :brush  => icons.brush
  :shape  => icons.lasso
  :fill   => icons.paint_bucket
  :eraser => icons.eraser
}

view PaintingSheet() {
  <figure>
    <figcaption>
      <h2>"For the eye"</h2>
      <span class="hint muted">
        if painting.tool == :eraser {
          {painting.tool.hint}
        } else if studio.selected is some(region) {
          <span>{painting.tool.hint}</span>
          <select aria-label="Region to paint" value={region.id} on.change={studio.select(value)}>
            for choice in studio.current.regions {
              <option value="{choice.id}">{choice.title()}</option>
            }
          </select>
        } else {
          "Add a region to begin"
        }
      </span>
    </figcaption>
    <div class="paper"><Easel/><PhotoOverlay/></div>
  </figure>
}

view RaisedSheet() {
  var shows_ink = false

  <figure>
    <figcaption>
      <h2>"For the fingers"</h2>
      <label>
        <input type="checkbox" role="switch" checked={edit @shows_ink}/>"Black and white"
      </label>
    </figcaption>
    <div class="paper"><Preview is_embossed={not @shows_ink}/></div>
  </figure>
}
