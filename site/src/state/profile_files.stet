// Moving a whole profile in and out of the page.
import browser
import json
import widgets/toasts
import ../rules/profile { Profile }
import ../rules/sample { sample_profile }
import ./document

// The largest profile is a small fraction of this, so a bigger file isn't worth reading.
const max_file_bytes = 1_000_000

pub fn save() {
  Files.download(File([json.encode(document.current)], "scanner-profile.json"))
}

pub action open(file: File) {
  queue if running

  text = if Files.size(file) <= max_file_bytes { await Files.read_text(file) } else { none }
  match json.try_decode<Profile>(text else "") {
    some(opened) => replace_with(opened, "Opened {Files.name(file)}.")
    none => toasts.show("That file isn't a profile that this page saved.", kind: :error)
  }
}

pub fn restore_sample() { replace_with(sample_profile(), "Restored the sample.") }

fn replace_with(other: Profile, news: Str) {
  is_new = other != document.saved
  if not document.change(whole => whole = other) { return }
  toasts.show(if is_new { "{news} Undo brings back what you had." } else { news })
}
