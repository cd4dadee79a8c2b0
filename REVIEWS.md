# Reviews

## 2027-01-08, of 6195096

I found no wrong verdict, wrong export, lost work or panic. There are two small bugs in the page, and
some gaps for the owner to decide on.

### What I tried

All of it was on the page that `stet build` makes, in Chromium. I couldn't try real sound or a real motor.

- 90 random profiles, with odd names and up to 12 signals, against a model written from the rules. It
  agreed on every tile, on which signals are refused at all six time steps, on 314 pairs of CSV and JSON
  downloads, and on 270 lists of a log's results, with tied times and several devices.
- Profiles that break each rule or are cut short, and an export opened as a profile or a log. All were
  refused. Logs with other encodings, separators, line endings, quotes and times.
- Five logs of 50,000 scans with the largest profile. Four opened in about 0.5 s, and one of 23 MB in 4 s.
- Two tabs, killing the browser after an edit, replacing a profile and getting it back, Undo during a
  drag, a double click on Delete, entries left unfinished, the burst on the handset, the blind test, and
  the export dialog on a phone.

### Bugs

1. **A click on another signal's tab is lost if it ends a rename.** On the sample, 1400 pixels wide,
   type `OK` or `Good scan, item accepted` in Name. Without pressing Enter, click or tap the middle of
   the "Wrong item" tab. The name should be taken and "Wrong item" chosen, as happens with `Good pick`,
   since README.md says that leaving a field enters it. The name is taken, but the first signal stays
   chosen, so her next edit goes to it unless she notices. A second click works.
2. **A long name without spaces makes the page wider than a phone.** At 360 pixels, rename "Wrong item"
   to `WRONG_ITEM_SCANNED_AGAIN`, which is within the 24 characters allowed. The page should still fit.
   It becomes 408 wide, so **See why**, the tiles and the droppable signals run off the right edge.

### For the owner to decide

These follow the rules as they're written, but could hurt a user.

1. **Should Export warn when rounding makes a verdict worse?** The ticket leaves the verdicts alone, so
   the scanner can get signals that the page never judged. Take two signals of 300 ms, with different
   lights and beeps, one strong buzz each, and scans 200 apart. Each of these downloads with no warning.
   The last column is the headline once the exported times are opened as a profile.

   | The two buzzes | Step | As drawn | As exported |
   |-|-|-|-|
   | 0–80 and 0–120 | 50 | Amber, a close call | Red: both are 0–100 |
   | 0–100 and 180–300 | 50 | Green | Amber: the second starts at 200, and could go unnoticed |
   | 0–110 and 0–160 | 20 | Green | Amber, a close call |

2. **Should a log with unlikely times or swallowed rows get a warning?** With the sample, each of these
   gives a green line.
   - Times in microseconds: Good scan at `1799388000000000`, and Wrong item at `1799388000090000` and
     `1799388000150000`. The scans are taken to be a thousand times further apart. In milliseconds
     the line is red.
   - A file that's cut short within its last time, as in `Wrong item,17993`. That scan is put in 1970.
   - A lone `"` as a ditto mark in an ignored column: Good scan at 0 and 150, each with that note, Wrong
     item at 100 between them, and Good scan at 900. As CSV, the two marks quote all that's between
     them, so the page reads 2 scans of 4. Without the marks the line is red.
3. **Should a signal have to give more than 1 ms to count as noticed?** One whose only buzz is 199–200,
   against another that buzzes 0–200, gets a green headline at a pace of 200. By feel it's as good as
   silent, and with no buzz at all it would be amber.
4. **Should lengths be rounded?** README.md's question still stands. At 20 ms the untouched sample
   can't be exported, though the dialog says plainly what to mend.
