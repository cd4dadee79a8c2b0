// What can be done to the profile as a whole.
import icons { Icon }
import ../state/document
import ./controls { IconButton }

pub view Toolbar() {
  <div class="row">
    <IconButton label="Undo" disabled={not document.can_undo} on.click={document.step_back()}>
      <Icon name={icons.undo_2}/>
    </IconButton>
    <IconButton label="Redo" disabled={not document.can_redo} on.click={document.step_forward()}>
      <Icon name={icons.redo_2}/>
    </IconButton>
  </div>
}
