// Which of the profile's signals each of a log's names stands for.
import ./naming { as_read, read_alike }
import ./scan_log { LogName }
import ./signal { Signal }

// What the administrator has chosen for a name that's no signal's. It goes by the signal's name.
pub type Assignment = signal(Text) | no_signal

// Here, as in all that follows from a log, a signal is known by its place in the profile's list.
pub type Meaning = named(Size) | assigned(Size) | no_signal | unassigned

pub fn Meaning.signal(self) -> Size? {
  match self {
    :named(place) | :assigned(place) => place
    :no_signal | :unassigned => none
  }
}

spec fn meaning_of(name: Text, signals: [Signal], assignments: Map<Text, Assignment>) -> Meaning {
  if signals.find_where(it => it.name == name) is some(place) { return :named(place) }
  if signals.find_where(it => read_alike(it.name, name)) is some(place) { return :named(place) }
  match assignments.get(name) {
    some(:signal(chosen)) => match signals.find_where(it => it.name == chosen) {
      some(place) => :assigned(place)
      none => :unassigned
    }
    some(:no_signal) => :no_signal
    none => :unassigned
  }
}

pub fn meanings(
  names: [LogName],
  signals: [Signal],
  assignments: Map<Text, Assignment>,
) -> List<Meaning> {
  claim result.size == names.size
  claim every i, name in names { result[i] == meaning_of(name.text, signals, assignments) }

  readings = signals.map(signal => as_read(signal.name))
  names.map(name => {
    if place_of(name.text, signals) is some(place) { return Meaning.named(place) }
    if readings.find(name.reading) is some(place) { return :named(place) }
    assignment = assignments.get(name.text) else return :unassigned
    :signal(chosen) = assignment else return :no_signal
    if place_of(chosen, signals) is some(place) { :assigned(place) } else { :unassigned }
  })
}

fn place_of(name: Str, signals: [Signal]) -> Size? {
  signals.find_where(signal => signal.name == name)
}
