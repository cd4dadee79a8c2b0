// The files that the page hands to the browser.
import browser

pub fn offer(name: Str, text: Str) { Files.download(File([text], name)) }

// Without this mark at its start, Excel garbles any accents in the names.
pub fn offer_csv(name: Str, text: Str) { offer(name, "\u{feff}{text}") }
