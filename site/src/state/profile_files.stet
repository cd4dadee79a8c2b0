// Moving a whole profile in and out of the page.
import browser
import json
import widgets/dialog
import widgets/toasts
import ../rules/profile { Profile }
import ../rules/sample { sample_profile }
import ./document
import ./downloads

// The largest profile is a small fraction of this, so a bigger file isn't worth reading.
const max_file_bytes = 1_000_000

pub fn save() {
  downloads.offer("scanner-profile.json", json.encode(document.current))
}

pub action open(file: File) {
  queue if running

  text = if Files.size(file) <= max_file_bytes { await Files.read_text(file) } else { none }
  match json.try_decode<Profile>(text else "") {
    some(opened) => replace_with(opened, Files.name(file), "Opened {Files.name(file)}.")
    none => toasts.show("That file isn't a profile that this page saved.", kind: :error)
  }
}

pub fn restore_sample() {
  replace_with(sample_profile(), "the sample", "Restored the sample.")
}

action replace_with(other: Profile, name: Text, news: Text) {
  queue if running

  if document.was_behind() { return }
  present = copy document.saved
  is_new = other != present
  if is_new and present != sample_profile() {
    is_agreed = await dialog.confirm(
      "Replace your profile with {name}?",
      detail: "Undo can bring it back, but not after a reload. To keep a copy, cancel and press Save.",
      accept: "Replace",
      is_destructive: true,
    )

    // Her answer doesn't cover what another tab did while the question was open.
    if not is_agreed or document.was_changed_since(present) { return }
  }

  if not document.change(whole => whole = other) { return }
  toasts.show(if is_new { "{news} Undo brings back what you had." } else { news })
}
