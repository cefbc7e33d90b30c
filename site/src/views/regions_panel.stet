// The list of regions, where the educator chooses which one to paint.
import colors
import icons { Icon }
import widgets/toasts
import ../rules/grid { max_regions }
import ../rules/picture { Region }
import ../rules/textures { Texture }
import ../state/picking
import ../state/studio
import ./swatch { Swatch }
import ./workbench

pub view RegionsPanel() {
  live is_full = studio.current.regions.size >= max_regions

  <section class="stack">
    <p class="muted">
      "Make a raised picture for blind visitors. Paint the artwork's main regions on the grid, and each gets a texture."
    </p>
    <ul id="regions" tabindex="-1">
      for region in studio.current.regions { <Row region={region}/> }
    </ul>
    <button disabled={@is_full} on.click={add()}><Icon name={icons.plus}/>"Add a region"</button>
    if @is_full {
      <small>"A picture can have up to {max_regions} regions."</small>
    }
  </section>
}

fn add() {
  studio.add_region()
  Window.focus("region-name")
}

view Row(region: Region) {
  live is_selected = studio.selected?.id == region.id
  live texture = studio.made.texture(region.id)

  <li class.selected={@is_selected}>
    <button
      class="plain choose"
      aria-label="Paint {region.title()}"
      aria-pressed={@is_selected}
      on.click={studio.select(region.id)}
    >
      <span class="paint" style.background-color="{region.tint()}"></span>
      <span class="words"><strong>{region.title()}</strong><small>{@texture.label}</small></span>
      <Swatch texture={@texture}/>
    </button>
    if @is_selected { <Editor region={region}/> }
  </li>
}

view Editor(region: Region) {
  <div class="editor">
    <label>
      "Name"
      <input
        id="region-name"
        maxlength="60"
        placeholder="Region {region.id}"
        value={region.name}
        on.input={studio.change_region(region.id, it => it.name = copy value, "name")}
      />
    </label>
    <label>
      "Color"
      <input
        type="color"
        value="#{region.color.hex(6)}"
        on.input={
          if colors.parse(value) is some(color) {
            studio.change_region(region.id, it => it.color = color.rgba >> 8, "color")
          }
        }
      />
    </label>
    <label>
      "Texture"
      <select
        value={region.pinned?.name else "automatic"}
        on.change={studio.change_region(
          region.id,
          it => it.pinned = Texture.from_name(value),
          "texture",
        )}
      >
        <option value="automatic">"Choose for me"</option>
        for texture in Texture.all {
          <option value={texture.name}>"Always {texture.label}"</option>
        }
      </select>
    </label>
    <button
      class="icon ghost"
      aria-label="Remove {region.title()}"
      data-tip="Remove this region"
      on.click={remove(region)}
    >
      <Icon name={icons.trash_2}/>
    </button>
    <div class="placing">
      <button id="place-label" on.click={workbench.ask_for_spot(region.id)}>
        <Icon name={icons.crosshair}/>"Place label"
      </button>
      if region.spot is not none {
        <button on.click={forget_spot(region)}>"Place for me"</button>
      }
    </div>
  </div>
}

fn forget_spot(region: Region) {
  picking.stop()
  studio.change(it => it.set_spot(region.id, none))
  Window.focus("place-label")
}

fn remove(region: Region) {
  studio.change(it => it.remove_region(region.id))
  toasts.show("{region.title()} was removed. Undo brings it back.")
}
