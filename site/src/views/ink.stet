// Shows a drawing on the page.
import ../drawing/drawing { Drawing }
import ../rules/lettering { Stroke }

// This goes inside an <svg>. The `name` keeps its clip paths apart from those of other drawings.
pub view Ink(page: Drawing, name: Literal) {
  <g fill="none" stroke="black" stroke-linecap="round" stroke-linejoin="round">
    for area in page.areas {
      <clipPath id="{name}-{area.id}"><path d={area.outline}/></clipPath>
      <g clip-path="url(#{name}-{area.id})" data-region={area.id} data-texture={area.texture.name}>
        <Line stroke={area.fill}/>
        <path d={area.edge} stroke-width={drawing.edge_width}/>
      </g>
    }
    for i, stroke in page.strokes key i { <Line stroke={stroke}/> }
  </g>
  <g fill="black" font-family="monospace" font-size={drawing.print_size}>
    for i, line in page.prints key i {
      <text x={line.left} y={line.baseline}>{line.text}</text>
    }
  </g>
}

view Line(stroke: Stroke) {
  <path d={stroke.path} stroke-width={stroke.width}/>
}
