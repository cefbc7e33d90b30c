// The list of regions, where the educator chooses which one to paint.
import colors
import icons { Icon }
import ../rules/picture { Region }
import ../rules/textures { Texture }
import ../state/picking
import ../state/studio
import ./roster { NameField, RemoveButton, Roster, Row }
import ./swatch { Swatch }
import ./workbench

pub view RegionsPanel() {
  <Roster
    kind={:region}
    introduction="Make a raised picture for blind visitors. Paint the artwork's main regions on the grid, and each gets a texture."
    count={studio.current.regions.size}
    on.add={studio.add_region()}
  >
    for region in studio.current.regions { <RegionRow region={region}/> }
  </Roster>
}

view RegionRow(region: Region) {
  live is_selected = studio.selected?.id == region.id
  live texture = studio.made.texture(region.id)

  <Row
    kind={:region}
    title={region.title()}
    is_selected={@is_selected}
    on.select={studio.select(region.id)}
  >
    view summary() {
      <span class="paint" style.background-color="{region.tint()}"></span>
      <span class="words"><strong>{region.title()}</strong><small>{@texture.label}</small></span>
      <Swatch texture={@texture}/>
    }
    view editor() { <Editor region={region}/> }
  </Row>
}

view Editor(region: Region) {
  <NameField
    kind={:region}
    id={region.id}
    name={region.name}
    on.rename={studio.change_region(region.id, it => it.name = copy value, "name")}
  />
  <label>
    "Color"
    <input
      type="color"
      value="#{region.color.hex(6)}"
      on.input={
        if colors.parse(value) is some(color) {
          studio.change_region(region.id, it => it.color = color.rgba >> 8, "color")
        }
      }
    />
  </label>
  <label>
    "Texture"
    <select
      value={region.pinned?.name else "automatic"}
      on.change={studio.change_region(
        region.id,
        it => it.pinned = Texture.from_name(value),
        "texture",
      )}
    >
      <option value="automatic">"Choose for me"</option>
      for texture in Texture.all {
        <option value={texture.name}>"Always {texture.label}"</option>
      }
    </select>
  </label>
  <RemoveButton
    kind={:region}
    title={region.title()}
    on.remove={studio.change(it => it.remove_region(region.id))}
  />
  <div class="placing">
    <button id="place-label" on.click={workbench.ask_for_spot(region.id)}>
      <Icon name={icons.crosshair}/>"Place label"
    </button>
    if region.spot is not none {
      <button on.click={forget_spot(region)}>"Place for me"</button>
    }
  </div>
}

fn forget_spot(region: Region) {
  picking.stop()
  studio.change(it => it.set_spot(region.id, none))
  Window.focus("place-label")
}
