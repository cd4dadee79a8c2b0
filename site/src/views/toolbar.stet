// What can be done to the profile as a whole.
import icons { Icon }
import ../state/document
import ./controls { IconButton }
import ./export_dialog { ExportDialog }

pub view Toolbar() {
  var is_exporting = false

  <div class="row">
    <IconButton label="Undo" disabled={not document.can_undo} on.click={document.step_back()}>
      <Icon name={icons.undo_2}/>
    </IconButton>
    <IconButton label="Redo" disabled={not document.can_redo} on.click={document.step_forward()}>
      <Icon name={icons.redo_2}/>
    </IconButton>
    <button class="primary" on.click={@is_exporting = true}>
      <Icon name={icons.table_2}/>"Export"
    </button>
  </div>
  if @is_exporting { <ExportDialog on.close={@is_exporting = false}/> }
}
