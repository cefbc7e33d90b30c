// Writes a drawing as an SVG file, which has its true size in millimeters.
import markup
import ../rules/grid
import ../rules/lettering { Stroke }
import ./drawing { Area, Drawing, Print }

pub fn write(page: Drawing, title: Str) -> Text {
  bounds = page.bounds
  (width, height) = (bounds.right - bounds.left, bounds.bottom - bounds.top)
  file: Html = """
    <svg xmlns="http://www.w3.org/2000/svg" width="{F64(width) / 10.0}mm" height="{F64(height) / 10.0}mm" viewBox="{drawing.view_box(bounds)}">
    <title>{title}</title>
    <rect x="{bounds.left}" y="{bounds.top}" width="{width}" height="{height}" fill="white"/>
    <g fill="none" stroke="black" stroke-linecap="round" stroke-linejoin="round">
    {page.areas.map(area_markup)}
    {page.strokes.map(stroke_markup)}
    </g>
    <g fill="black" font-family="monospace" font-size="{drawing.print_size}">{page.prints.map(print_markup)}</g>
    </svg>
    """
  file.xml()
}

fn area_markup(area: Area) -> Html {
  """
    <clipPath id="area-{area.id}"><path d="{area.outline}"/></clipPath>
    <g clip-path="url(#area-{area.id})">{stroke_markup(area.fill)}<path d="{area.edge}" stroke-width="{drawing.edge_width}"/></g>
    """
}

fn stroke_markup(stroke: Stroke) -> Html {
  "<path d=\"{stroke.path}\" stroke-width=\"{stroke.width}\"/>"
}

fn print_markup(line: Print) -> Html {
  "<text x=\"{line.left}\" y=\"{line.baseline}\">{line.text}</text>"
}

test "a name can't break the file" {
  page = Drawing {
    bounds: grid.square(0, 0, 100),
    prints: [Print { text: "<b> & c", left: 0, baseline: 0 }],
  }

  file = write(page, "a & b")
  expect file.contains(">&lt;b&gt; &amp; c</text>") and file.contains("<title>a &amp; b</title>")
}

test "a control character that's pasted into a name, which XML forbids, isn't written" {
  file = write(Drawing { bounds: grid.square(0, 0, 100) }, "Sea\u{b}Sky")
  expect file.contains("<title>Sea\u{fffd}Sky</title>")
}
