// What rounding makes worse, by comparing the signals as they're drawn and as they're exported.
import ./burst { Gap }
import ./compare { match_until }
import ./muting { Muting, tiles }
import ./signal { Signal }
import ./unnoticed { gives_nothing, goes_unnoticed }
import ./verdict { is_clear, is_close, judge }

// Signals are known by their places in the list. `tile` is the first where it happens.
pub type Setback =
  | confusable(first: Size, second: Size, tile: Muting)
  | unnoticed(signal: Size, tile: Muting)
  | close(first: Size, second: Size, tile: Muting)

// Whether the dialog has to give this warning.
spec fn is_due(setback: Setback, drawn: [Signal], exported: [Signal], gap: Gap) -> Bool {
  match setback {
    :confusable(a, b, tile) => a < b < drawn.size
      and first_confusable(drawn[a], drawn[b], exported[a], exported[b], gap) == tile
    :unnoticed(a, tile) => a < drawn.size and first_unnoticed(drawn[a], exported[a], gap) == tile
    :close(a, b, tile) => a < b < drawn.size
      and first_confusable(drawn[a], drawn[b], exported[a], exported[b], gap) is none
      and first_close(drawn[a], drawn[b], exported[a], exported[b], gap) == tile
  }
}

fn first_confusable(a: Signal, b: Signal, new_a: Signal, new_b: Signal, gap: Gap) -> Muting? {
  claim result == tiles.first_where(tile => {
    not match_until(a, b, tile, gap) and match_until(new_a, new_b, tile, gap)
  })

  tiles.first_where(tile => {
    judge(new_a, new_b, tile, gap).verdict.is_confusable
      and not judge(a, b, tile, gap).verdict.is_confusable
  })
}

fn first_close(a: Signal, b: Signal, new_a: Signal, new_b: Signal, gap: Gap) -> Muting? {
  claim result
    == tiles.first_where(tile => is_clear(a, b, tile, gap) and is_close(new_a, new_b, tile, gap))

  tiles.first_where(tile => {
    judge(new_a, new_b, tile, gap).verdict == :close and judge(a, b, tile, gap).verdict == :clear
  })
}

fn first_unnoticed(drawn: Signal, exported: Signal, gap: Gap) -> Muting? {
  claim result == tiles.first_where(tile => {
    not gives_nothing(drawn, tile, gap) and gives_nothing(exported, tile, gap)
  })

  tiles.first_where(tile => {
    goes_unnoticed(exported, tile, gap) and not goes_unnoticed(drawn, tile, gap)
  })
}

spec fn listing_order(setback: Setback) -> (Int, Int, Int) {
  match setback {
    :confusable(a, b, _) => (0, a, b)
    :unnoticed(a, _) => (1, a, 0)
    :close(a, b, _) => (2, a, b)
  }
}

// Whether `list` has, in order, just the warnings of one kind that are due and come before `end`.
spec fn has_all_before(
  list: [Setback],
  end: (Int, Int, Int),
  drawn: [Signal],
  exported: [Signal],
  gap: Gap,
) -> Bool {
  (every it: Setback {
    list.has(it)
      == (listing_order(it).0 == end.0
        and listing_order(it) < end
        and is_due(it, drawn, exported, gap))
  }) and (every i in 1..list.size { listing_order(list[i - 1]) < listing_order(list[i]) })
}

pub fn setbacks(drawn: [Signal], exported: [Signal], gap: Gap) -> List<Setback> {
  require exported.size == drawn.size
  claim every it: Setback { result.has(it) == is_due(it, drawn, exported, gap) }
  claim every i in 1..result.size { listing_order(result[i - 1]) < listing_order(result[i]) }

  // The harm to rule out: a tile calls a pair Clear, that worker can't clearly tell the two apart
  // on the scanner, and the dialog doesn't name them.
  claim every b in 0..drawn.size {
    every a in 0..b {
      every worker in tiles {
        if is_clear(drawn[a], drawn[b], worker, gap)
            and not is_clear(exported[a], exported[b], worker, gap) {
          any tile: Muting {
            result.has(:confusable(a, b, tile)) or result.has(:close(a, b, tile))
          }
        }
      }
    }
  }

  var confusable = List<Setback>(), unnoticed = List<Setback>(), close = List<Setback>()
  for a in 0..drawn.size {
    invariant has_all_before(confusable, (0, a, 0), drawn, exported, gap)
    invariant has_all_before(unnoticed, (1, a, 0), drawn, exported, gap)
    invariant has_all_before(close, (2, a, 0), drawn, exported, gap)

    if first_unnoticed(drawn[a], exported[a], gap) is some(tile) {
      unnoticed.push(:unnoticed(a, tile))
    }

    for b in a + 1..drawn.size {
      invariant has_all_before(confusable, (0, a, b), drawn, exported, gap)
      invariant has_all_before(close, (2, a, b), drawn, exported, gap)

      if first_confusable(drawn[a], drawn[b], exported[a], exported[b], gap) is some(tile) {
        confusable.push(:confusable(a, b, tile))
      } else if first_close(drawn[a], drawn[b], exported[a], exported[b], gap) is some(tile) {
        close.push(:close(a, b, tile))
      }
    }
  }

  confusable + unnoticed + close
}
