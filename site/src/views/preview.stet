// The master, either as black ink or as it will stand up from the paper.
import ../drawing/drawing
import ../state/studio
import ./ink { Ink }

pub view Preview(is_embossed: Bool) {
  <svg
    id="preview"
    class.embossed={is_embossed}
    viewBox={drawing.view_box(studio.master_page.bounds)}
    role="img"
    aria-label="The raised version"
  >
    <Emboss/>
    <g filter={if is_embossed { "url(#emboss)" } else { "none" }}>
      <Ink page={studio.master_page} name="preview"/>
    </g>
  </svg>
}

// Rounds the ink off, and lights it from the top left.
view Emboss() {
  <filter id="emboss" color-interpolation-filters="sRGB">
    <feGaussianBlur in="SourceAlpha" stdDeviation="3.5"/>
    <feDiffuseLighting surfaceScale="9" lighting-color="#fffaf0" diffuseConstant="1.2">
      <feDistantLight azimuth="235" elevation="52"/>
    </feDiffuseLighting>
    <feComposite operator="in" in2="SourceAlpha"/>
    <feDropShadow dx="3" dy="5" stdDeviation="3" flood-color="#3d2c14" flood-opacity="0.75"/>
  </filter>
}
