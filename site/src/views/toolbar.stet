// What can be done to the profile as a whole.
import icons { Icon }
import uploads
import ../state/commands
import ../state/document
import ../state/profile_files
import ./controls { IconButton }
import ./export_dialog { ExportDialog }
import ./help { Help }

pub view Toolbar() {
  var is_exporting = false

  <div class="toolbar">
    <IconButton label="Undo" disabled={not document.can_undo} on.click={document.step_back()}>
      <Icon name={icons.undo_2}/>
    </IconButton>
    <IconButton label="Redo" disabled={not document.can_redo} on.click={document.step_forward()}>
      <Icon name={icons.redo_2}/>
    </IconButton>
    <IconButton label="Restore the sample" on.click={profile_files.restore_sample()}>
      <Icon name={icons.list_restart}/>
    </IconButton>
    <IconButton label="Help" on.click={commands.set_help(true)}>
      <Icon name={icons.info}/>
    </IconButton>
    <uploads.FileButton
      class="ghost"
      accept=".json"
      multiple={false}
      on.files={for file in value { profile_files.open(file) }}
    >
      "Open"
    </uploads.FileButton>
    <button class="ghost" on.click={profile_files.save()}>"Save"</button>
    <button class="primary" on.click={@is_exporting = true}>
      <Icon name={icons.table_2}/>"Export"
    </button>
  </div>
  if commands.shows_help { <Help on.close={commands.set_help(false)}/> }
  if @is_exporting { <ExportDialog on.close={@is_exporting = false}/> }
}
