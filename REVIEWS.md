# Reviews

## 2027-01-08, of 6195096

I found no wrong verdict, wrong export, lost work or panic. There are two small bugs in the page, and
some gaps for the owner to decide on.

### What I tried

All of it was on the page that `stet build` makes, in Chromium. I couldn't try real sound or a real motor.

- 90 random profiles, with odd names and up to 12 signals, against a model written from the rules. It
  agreed on every tile, on which signals are refused at all six time steps, on 314 pairs of CSV and JSON
  downloads, and on 270 lists of a log's results, with tied times and several devices.
- Profiles that break each rule or are cut short, and an export opened as a profile or a log. All were
  refused. Logs with other encodings, separators, line endings, quotes and times.
- Five logs of 50,000 scans with the largest profile. Four opened in about 0.5 s, and one of 23 MB in 4 s.
- Two tabs, killing the browser after an edit, replacing a profile and getting it back, Undo during a
  drag, a double click on Delete, entries left unfinished, the burst on the handset, the blind test, and
  the export dialog on a phone.

### Bugs

1. **A click on another signal's tab is lost if it ends a rename.** On the sample, 1400 pixels wide,
   type `OK` or `Good scan, item accepted` in Name. Without pressing Enter, click or tap the middle of
   the "Wrong item" tab. The name should be taken and "Wrong item" chosen, as happens with `Good pick`,
   since README.md says that leaving a field enters it. The name is taken, but the first signal stays
   chosen, so her next edit goes to it unless she notices. A second click works.
2. **A long name without spaces makes the page wider than a phone.** At 360 pixels, rename "Wrong item"
   to `WRONG_ITEM_SCANNED_AGAIN`, which is within the 24 characters allowed. The page should still fit.
   It becomes 408 wide, so **See why**, the tiles and the droppable signals run off the right edge.

### For the owner to decide

These follow the rules as they're written, but could hurt a user.

1. **Should Export warn when rounding makes a verdict worse?** The ticket leaves the verdicts alone, so
   the scanner can get signals that the page never judged. Take two signals of 300 ms, with different
   lights and beeps, one strong buzz each, and scans 200 apart. Each of these downloads with no warning.
   The last column is the headline once the exported times are opened as a profile.

   | The two buzzes | Step | As drawn | As exported |
   |-|-|-|-|
   | 0–80 and 0–120 | 50 | Amber, a close call | Red: both are 0–100 |
   | 0–100 and 180–300 | 50 | Green | Amber: the second starts at 200, and could go unnoticed |
   | 0–110 and 0–160 | 20 | Green | Amber, a close call |

2. **Should a log with unlikely times or swallowed rows get a warning?** With the sample, each of these
   gives a green line.
   - Times in microseconds: Good scan at `1799388000000000`, and Wrong item at `1799388000090000` and
     `1799388000150000`. The scans are taken to be a thousand times further apart. In milliseconds
     the line is red.
   - A file that's cut short within its last time, as in `Wrong item,17993`. That scan is put in 1970.
   - A lone `"` as a ditto mark in an ignored column: Good scan at 0 and 150, each with that note, Wrong
     item at 100 between them, and Good scan at 900. As CSV, the two marks quote all that's between
     them, so the page reads 2 scans of 4. Without the marks the line is red.
3. **Should a signal have to give more than 1 ms to count as noticed?** One whose only buzz is 199–200,
   against another that buzzes 0–200, gets a green headline at a pace of 200. By feel it's as good as
   silent, and with no buzz at all it would be amber.
4. **Should lengths be rounded?** README.md's question still stands. At 20 ms the untouched sample
   can't be exported, though the dialog says plainly what to mend.

## 2027-01-08, a second review, of 6e4c985

I found no wrong verdict or export under the written rules, and no panic. There are three bugs, of
which only the first is likely to be met often, and two more questions. The code is as the first
review had it, so its bugs and questions still stand.

### What I tried

I drove the built page in headless Chromium, by mouse, touch and keys. Touch, key repeat and high
contrast were emulated. I couldn't try a loudspeaker or a real motor.

- The sound, recorded from the page's audio output: a signal, a pair, the burst and a log's excerpt, at
  1× and ¼×, and with Stop, a muting or a change of speed partway. Pitches and times were right, as
  were the burst's patterns for the motor. In 2 of 4 tries, though, the first buzz after loading the
  page was 20 ms short. I can't tell whether that's the page or the recording.
- About 1,000 random clicks, drags, keys and entries with a log open, on a desktop and a phone. The
  editor and the count of droppable signals kept in step with what was stored, and Undo led back to
  the sample.
- Storage that's full, blocked or damaged, each of which gets a warning, and going Back to the page
  after another tab's edit.
- Odd numbers in fields, an entry that's ended by a drag or a button, shortcuts within menus and
  dialogs, reordering scans, and tables that shrink while a late page is shown.
- Row numbers after blank rows and cells of several lines, times from year 1 to 2^53 − 1, and names
  such as `__proto__` and `a;=1+1`. A log of 209 MB was refused in 18 s.
- Dark mode, high contrast, and Export on a phone that's on its side.

### Bugs

1. **Holding an arrow key on a pulse freezes the page while a large log is open.** With the sample,
   open the log that this prints, click the green pulse of "Good scan", and hold → for 2 seconds (60
   repeats).

       print("time,signal,device")
       for i in range(50000):
           print(f"{1799388000000 + i * 500},{'Wrong item' if i % 7 == 6 else 'Good scan'},D{i % 20}")

   The pulse should keep up, or be in place within a second of the release. The log's ticket asks for
   results "within a second at the largest sizes", and a drag of about that distance takes 1 s in all.
   Instead it takes 12 s, with nothing drawn for 10 of them, so she can't see when to let go. With
   signals, devices and gaps chosen at random it took 23 s, and 34 s with 12 signals. With the processor
   slowed four times, those two took 2 minutes and nearly 3. The pulse does end in the right place. A log
   of 5,000 scans on one device causes no delay.
2. **If a touch on the pace slider is cancelled, the pace is shown but not kept.** On a phone, with the
   sample, drag the slider from 200 to 780, and have the system cancel the touch before the finger
   lifts (a `touchcancel`, as for an incoming call). The page should keep 780, or go back to 200 at
   once, as it does for a pulse's drag. It goes on showing 780 with a green headline, and Save writes
   780. But a reload, or her next edit, such as a rename, puts it back to 200 and red without a word.
3. **In high contrast, the pulses can't be seen.** Open the sample with `forced-colors: active`, which
   a Windows contrast theme sets. Each pulse should still show where it starts and ends. The editor,
   the burst, the pair and a log's excerpt have no bars, only words such as "green". The "Differ" lane
   is empty, which looks like a pair that never differs. With a light theme, the chosen tile also loses
   its name.

### For the owner to decide

1. **Should the page say when it hasn't found a log's devices?** Both of these follow the rules, and
   turn the sample's red line green with no warning.
   - A heading such as `device_id` is ignored, so all the scans share one device. Take Wrong item at 0
     on B, and Good scan at 100 and 200 on A. Under `device`, a scan is Confusable. Under `device_id`,
     both Good scans are Dropped, and the line is green.
   - A row with more cells than there are headings is accepted. Under `time,signal,aisle,device`, take
     `0,Wrong item,4, north,A` and `100,Wrong item,4,A`. The first is put on a device called "north".
     Without that comma, it's Confusable.
2. **Should scrolling from the pace slider change the pace?** On a phone 390 pixels wide, swipe up from
   the middle of the slider. The page scrolls, but the pace also jumps from 200 to 780 and is saved, so
   the sample's headline turns green. That's how Chromium's sliders behave, and Undo brings it back, but
   this one spans the first screen, and every tile and pair rests on it.
