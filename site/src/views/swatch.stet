import ../drawing/patterns
import ../rules/grid
import ../rules/textures { Texture }

// A small sample of a texture. It's always beside that texture's name.
pub view Swatch(texture: Texture) {
  live fill = patterns.cover(texture, grid.square(-20, -20, 200))

  <svg viewBox="0 0 160 160" aria-hidden="true" data-texture={texture.name}>
    <path d={@fill.path} stroke-width={@fill.width}/>
  </svg>
}
