import ./helpers { signal_of }
import ./scan_log { read_log }

fn meaning(name: Str, among: [Str], assignment: Assignment? = none) -> Meaning {
  var signals = among.map(_ => signal_of([]))
  for place, own in among { signals[place].name = own }
  var assignments = Map<Text, Assignment>()
  if assignment is some(chosen) { assignments[name] = chosen }
  meanings(read_log("time,signal\n0,{name}").names, signals, assignments)[0]
}

test "a name means the signal that has exactly that name, or else the first that reads alike" {
  among = ["Other", "Good scan", "good scan"]
  expect meaning("good scan", among) == :named(2)
  expect meaning(each("Good scan", "good  SCAN", "good scan "), among) == :named(1)
  expect meaning("Goodscan", among) == :unassigned
}

test "an assignment holds just while a signal has the name that was chosen" {
  expect meaning("E17", ["A", "B"], Assignment.signal("B")) == :assigned(1)
  expect meaning("E17", ["A", each("C", "b")], Assignment.signal("B")) == :unassigned
  expect meaning("E17", ["A"], Assignment.no_signal) == :no_signal
}

test "a signal that takes the log's own name comes before an assignment" {
  expect meaning("E17", ["A", "e17"], each(Assignment.signal("A"), :no_signal)) == :named(1)
}
