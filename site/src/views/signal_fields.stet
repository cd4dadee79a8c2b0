// The chosen signal's name, priority and length.
import icons { Icon }
import unicode
import widgets/toasts
import ../rules/pulse { max_length }
import ../rules/signal { Length, Name, Priority, max_name_length }
import ../state/player
import ../state/selection
import ./controls { IconButton, MsField }

fn rename(typed: Str) {
  name = Name.of(unicode.trim(typed)) else {
    toasts.show("A name needs 1 to {max_name_length} characters.", kind: :warning)
    return
  }

  selection.change_signal(it => it.name = name)
}

fn set_length(typed: Int) {
  length = Length.of(typed) else {
    toasts.show("A signal lasts from 1 to {max_length} ms.", kind: :warning)
    return
  }

  selection.change_signal(it => it.set_length(length))
}

pub view SignalFields() {
  <div class="fields">
    <label>"Name" <input value={"{selection.chosen.name}"} on.change={rename(value)}/></label>
    <label>
      "Priority"
      <select
        value={selection.chosen.priority}
        on.change={selection.change_signal(it => it.priority = value)}
      >
        for priority in Priority.all { <option value={priority.name}>{priority.label}</option> }
      </select>
    </label>
    <MsField label="Length" ms={selection.chosen.length} on.set={set_length(value)}/>
    <div class="row end">
      <button aria-label="Play this signal" on.click={player.play_whole(selection.chosen)}>
        <Icon name={icons.play}/>
        "Play"
      </button>
      <IconButton label="Duplicate signal" on.click={selection.add_signal(selection.chosen)}>
        <Icon name={icons.copy_plus}/>
      </IconButton>
      <IconButton label="Delete signal" on.click={selection.delete_signal()}>
        <Icon name={icons.trash}/>
      </IconButton>
    </div>
  </div>
}
