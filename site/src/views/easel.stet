// The grid that the educator paints on.
import ../drawing/drawing
import ../drawing/outlines
import ../rules/grid { cell_length }
import ../rules/picture { Region }
import ../state/studio

live paint = studio.current.paint
live bounds = drawing.page_for(@paint)

pub view Easel() {
  <svg id="easel" viewBox={drawing.view_box(@bounds)} role="img" aria-label="The painting">
    for region in studio.current.regions { <Paint region={region}/> }
    <GridLines/>
  </svg>
}

view Paint(region: Region) {
  live id = region.id
  live outline = outlines.stepped(@paint, @id)

  <path data-region={@id} d={@outline} fill="{region.tint()}"/>
}

view GridLines() {
  <pattern id="cells" width={cell_length} height={cell_length} patternUnits="userSpaceOnUse">
    <path class="grid-line" d="M{cell_length} 0H0V{cell_length}"/>
  </pattern>
  <rect
    class="grid"
    width={@paint.width * cell_length}
    height={@paint.height * cell_length}
    fill="url(#cells)"
  />
}
