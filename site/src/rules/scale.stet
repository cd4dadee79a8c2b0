// How much time a timeline shows, and where its ticks go.

pub table tick_step(span: Int) -> Int {
  ..=400        => 50
  401..=1000    => 100
  1001..=2000   => 200
  2001..=5000   => 500
  5001..=10_000 => 1000
  else          => 5000
}

// A round number of milliseconds that leaves some room after `end`.
pub fn span_for(end: Int) -> Int {
  step = tick_step(end)
  (end + end / 8).ceil_div(step) * step
}

expect [50, 150, 600, 1700, 3000].map(span_for) == [100, 200, 700, 2000, 3500]
