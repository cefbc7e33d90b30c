// A photo of the artwork, which lies over the grid to be traced. It isn't saved.
import icons { Icon }
import uploads
import widgets/toasts
import ../drawing/drawing
import ../state/studio

var photo: File? = none
var percent_shown = 50

pub view PhotoControls() {
  if @photo is none {
    <uploads.FileButton
      class="ghost"
      accept="image/*"
      multiple={false}
      on.files={@photo = value.first()}
    >
      <Icon name={icons.image}/>"Trace a photo"
    </uploads.FileButton>
  } else {
    <div class="controls">
      <Icon name={icons.image}/>
      <input type="range" aria-label="Photo strength" min="0" max="90" value={edit @percent_shown}/>
      <button
        class="icon ghost"
        aria-label="Put the photo away"
        data-tip="Put the photo away"
        on.click={@photo = none}
      >
        <Icon name={icons.x}/>
      </button>
    </div>
  }
}

// Covers the grid, but not the page's margins.
pub view PhotoOverlay() {
  live page = drawing.page_for(studio.current.paint)
  live side = F64(-@page.left) / F64(@page.right - @page.left) * 100.0
  live top = F64(-@page.top) / F64(@page.bottom - @page.top) * 100.0

  if @photo is some(photo) {
    <div class="overlay" style.inset="{@top}% {@side}%" style.opacity="{@percent_shown}%">
      <img id="photo" file={photo} alt="" on.error={refuse_photo()}/>
    </div>
  }
}

fn refuse_photo() {
  @photo = none
  toasts.show("That file can't be shown as a photo. Try a JPEG or a PNG.", kind: :error)
}
