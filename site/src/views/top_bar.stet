import icons { Icon }
import ../state/studio
import ./checks { WarningCount }
import ./export_dialog { ExportDialog }
import ./file_buttons { FileButtons }

pub view TopBar() {
  var is_exporting = false

  <header>
    <h1><Icon name={icons.pointer}/>"Pictures for Fingertips"</h1>
    <p id="picture-title" class="muted">{studio.current.caption.heading()}</p>
    <div class="row">
      <FileButtons/>
      <button
        class="icon ghost"
        aria-label="Undo"
        data-tip="Undo"
        disabled={not studio.can_undo}
        on.click={studio.step_back()}
      >
        <Icon name={icons.undo_2}/>
      </button>
      <button
        class="icon ghost"
        aria-label="Redo"
        data-tip="Redo"
        disabled={not studio.can_redo}
        on.click={studio.step_forward()}
      >
        <Icon name={icons.redo_2}/>
      </button>
    </div>
    <div class="row">
      <WarningCount/>
      <button class="primary" on.click={@is_exporting = true}>"Export"</button>
    </div>
  </header>
  if @is_exporting { <ExportDialog on.close={@is_exporting = false}/> }
}
