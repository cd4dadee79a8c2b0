// The overview's verdict on a log, for every mix of senses.
import ./color { Color }
import ./muting { Muting, tiles }
import ./replay { Replay }
import ./scan_result { judge_log }
import ./signal { Priority }
import ./wording

// How many of a log's scans go wrong in each way, with some of the tracks muted.
pub data LogOutlook {
  muting: Muting,
  confusable: Int,
  // Dropped, though they're High or Critical.
  lost: Int,
  unnoticed: Int,
  close: Int,
}

spec fn is_alarming(replay: Replay, muting: Muting) -> Bool {
  any it in judge_log(replay, muting) {
    it.result == :confusable
      or (it.result == :dropped
        and replay.signals[it.turn.signal].priority.rank >= Priority.high.rank)
  }
}

spec fn is_doubtful(replay: Replay, muting: Muting) -> Bool {
  any it in judge_log(replay, muting) { it.result is :unnoticed | :close }
}

pub fn outlook(replay: Replay, muting: Muting) -> LogOutlook {
  claim result.muting == muting
  claim (result.confusable > 0 or result.lost > 0) == is_alarming(replay, muting)
  claim (result.unnoticed > 0 or result.close > 0) == is_doubtful(replay, muting)

  findings = judge_log(replay, muting)
  LogOutlook {
    muting,
    confusable: findings.count(it => it.result == :confusable),
    lost: findings.count(it => {
      it.result == :dropped and replay.signals[it.turn.signal].priority is :high | :critical
    }),
    unnoticed: findings.count(it => it.result == :unnoticed),
    close: findings.count(it => it.result == :close),
  }
}

pub fn tile_outlooks(replay: Replay) -> List<LogOutlook> {
  claim result.size == tiles.size
  claim every i, muting in tiles { result[i] == outlook(replay, muting) }

  tiles.map(muting => outlook(replay, muting))
}

// Its outlook is the first that gives its color, and otherwise the present muting's.
pub data LogLine { color: Color, outlook: LogOutlook, unassigned: Size }

pub fn line(present: LogOutlook, others: [LogOutlook], unassigned: Size) -> LogLine {
  all = [present] + others
  if all.first_where(it => it.confusable > 0 or it.lost > 0) is some(found) {
    return LogLine { color: :red, outlook: found, unassigned }
  }

  if all.first_where(it => it.unnoticed > 0 or it.close > 0) is some(found) {
    return LogLine { color: :amber, outlook: found, unassigned }
  }

  LogLine { color: if unassigned > 0 { :amber } else { :green }, outlook: present, unassigned }
}

// The line has the color that the scans call for, and "See why" a muting that gives that color.
pub proof fn line_follows_the_scans(replay: Replay, present: Muting) {
  spec shown = line(outlook(replay, present), tile_outlooks(replay), replay.unassigned)
  spec has_alarm = is_alarming(replay, present) or (any it in tiles { is_alarming(replay, it) })
  spec has_doubt = is_doubtful(replay, present) or (any it in tiles { is_doubtful(replay, it) })
  claim (shown.color == :red) == has_alarm
  claim (shown.color == :green) == (not has_alarm and not has_doubt and replay.unassigned == 0)
  claim if has_alarm {
    is_alarming(replay, shown.outlook.muting)
  } else if has_doubt {
    is_doubtful(replay, shown.outlook.muting)
  } else {
    shown.outlook.muting == present
  }
}

fn scans_are(count: Int) -> Text { count.with_noun("scan is", "scans are") }

pub fn LogLine.sentence(self) -> Text {
  if @color == :green {
    return "In the log, every scan that plays is Clear, and no High or Critical one is Dropped."
  }

  LogOutlook { muting, confusable, lost, unnoticed, close } = @outlook
  senses = wording.under(muting).lower_ascii()
  var faults = List<Text>()
  if lost > 0 {
    faults.push(
      lost.with_noun("High or Critical scan is", "High or Critical scans are") + " Dropped"
    )
  }

  if confusable > 0 {
    faults.push("{scans_are(confusable)} Confusable {senses}")
  } else if unnoticed > 0 {
    faults.push("{scans_are(unnoticed)} Unnoticed {senses}")
  } else if close > 0 {
    faults.push("{close.with_noun("scan is a Close call", "scans are Close calls")} {senses}")
  }

  if @unassigned > 0 { faults.push("{scans_are(@unassigned)} unassigned") }
  "In the log, {faults.join(", and ")}."
}
