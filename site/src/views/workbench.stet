// The tools, and the painting and its raised version below them.
import icons { Icon }
import ../drawing/drawing
import ../rules/grid { RegionId }
import ../state/painting { Layer, Tool }
import ../state/picking
import ../state/studio
import ./easel { Easel }
import ./preview { Preview }
import ./tracing { PhotoControls, PhotoOverlay }

table Showing | label: Str {
  both        | "Both"
  painting    | "Painting"
  raised      | "Raised"
}

var showing = Showing.both

// Brings the painting into view, for a region's spot to be picked on it.
pub fn ask_for_spot(id: RegionId) {
  if @showing == :raised { @showing = :both }
  painting.cancel()
  picking.start(id)
  Window.focus("easel")
}

fn show(choice: Showing) {
  if choice == :raised { picking.stop() }
  @showing = choice
}

pub view Workbench() {
  live page = drawing.page_for(studio.current.paint)

  <div class="toolbar">
    if @showing != :raised { <Tools/><PhotoControls/> }
    <div class="segmented end" role="group" aria-label="Show">
      for choice in Showing.all {
        <button aria-pressed={@showing == choice} on.click={show(choice)}>{choice.label}</button>
      }
    </div>
  </div>
  <div class="sheets" style.--shape={F64(@page.right - @page.left) / F64(@page.bottom - @page.top)}>
    if @showing != :raised { <PaintingSheet/> }
    if @showing != :painting { <RaisedSheet/> }
  </div>
}

view Tools() {
  <div class="segmented" role="group" aria-label="Tool">
    for tool in Tool.all {
      <button
        data-tip={tool.label}
        data-tip-keys={tool.shortcut.upper_ascii()}
        aria-pressed={painting.tool == tool and not picking.is_on}
        on.click={painting.choose_tool(tool)}
      >
        <Icon name={icon_for(tool)}/>{tool.label}
      </button>
    }
  </div>
  if painting.tool == :line {
    <label class="option">
      <input
        type="checkbox"
        role="switch"
        checked={painting.is_straight}
        on.change={painting.set_straight(checked)}
      />
      "Straight"
    </label>
  } else if painting.tool == :eraser {
    <div class="segmented" role="group" aria-label="What to erase">
      for layer in Layer.all {
        <button
          aria-pressed={painting.erased_layer == layer}
          on.click={painting.choose_erased_layer(layer)}
        >
          {layer.label}
        </button>
      }
    </div>
  }
  <label class="width">
    <input
      type="range"
      aria-label="Brush width"
      min="2"
      max="24"
      disabled={painting.tool is :shape | :fill | :line}
      value={painting.brush_width}
      on.input={painting.set_brush_width(value)}
    />
    <span>{grid.in_millimeters(painting.brush_width)}</span>
  </label>
}

table icon_for(tool: Tool) -> icons.Drawing {
  :brush  => icons.brush
  :shape  => icons.lasso
  :fill   => icons.paint_bucket
  :line   => icons.spline
  :eraser => icons.eraser
}

view PaintingSheet() {
  <figure>
    <figcaption>
      <h2>"For the eye"</h2>
      <span class="hint muted">
        if picking.is_on {
          <span>"Pick the label's spot"</span>
          <button class="small" on.click={picking.stop()}>"Cancel"</button>
        } else if painting.is_on_details {
          <DetailHint/>
        } else if painting.tool == :eraser {
          {painting.tool.hint}
        } else if studio.selected is some(region) {
          <span>{painting.tool.hint}</span>
          <select aria-label="Region to paint" value={region.id} on.change={studio.select(value)}>
            for choice in studio.current.regions {
              <option value="{choice.id}">{choice.title()}</option>
            }
          </select>
        } else {
          "Add a region to begin"
        }
      </span>
    </figcaption>
    <div class="paper"><Easel/><PhotoOverlay/></div>
  </figure>
}

view DetailHint() {
  live is_erasing = painting.tool == :eraser

  if studio.selected_detail is some(detail) {
    <span>
      if @is_erasing { "Drag to rub out" } else { {painting.tool.hint} }
    </span>
    <select
      aria-label="Detail to work on"
      value={detail.id}
      on.change={studio.select_detail(value)}
    >
      for choice in studio.current.details {
        <option value="{choice.id}">{choice.title()}</option>
      }
    </select>
  } else if @is_erasing {
    "There are no lines yet"
  } else {
    "Drag for a line, or click for a dot"
  }
}

view RaisedSheet() {
  var shows_ink = false

  <figure>
    <figcaption>
      <h2>"For the fingers"</h2>
      <label>
        <input type="checkbox" role="switch" checked={edit @shows_ink}/>"Black and white"
      </label>
    </figcaption>
    <div class="paper"><Preview is_embossed={not @shows_ink}/></div>
  </figure>
}
