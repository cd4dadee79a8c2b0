# Scanner Beep and Buzz

An editor for a handheld scanner's light, tone and vibration signals. It finds the pairs that workers
could confuse when rapid scanning cuts them short. It's a web page with no server, written in Stet.
Stet's pages are experimental, and this one has been tried only in Chromium.

    stet run --watch    # serves the page, and prints its address
    stet release        # writes the site to site/dist

## Using it

The page opens on a sample in which a wrong item feels just like a good scan. **See why** shows that.

1. **Signals.** Drag along a track to draw a pulse, or press + and type its times. On a pulse, Enter
   goes to its fields. Give each signal a priority.
2. **Burst.** Line up some scans, set their pace, and play them on the handset. Earplugs, gloves and
   looking away each mute a track.
3. **Pairs.** See how soon each pair can be told apart, compare two side by side, and try them
   yourself in a blind test. The top of the page has the verdict for every mix of senses, and lists
   the signals that can be dropped.
4. **Scan log.** Open a real shift's log, and see which scans would have misled a worker.
5. **Export** the pulse tables as CSV or JSON, in your scanner's own time step.

Your work is kept in the browser. **Save** and **Open** move it through a file, and `?` lists the keys.
What you type counts once you press Enter or leave the field. If you leave it by a click or a tap, that
does its own job too. A tab that finds that it has missed another's change shows that change, and says
that yours wasn't made.

A tap, a finished drag or a key on the pace slider sets the pace. A touch that's cancelled, or that
scrolls the page, leaves it as it was. So once your finger is off the slider, the pace that's shown is
the one that's kept.

Open and **Restore the sample** ask first, unless the present profile is the untouched sample or equals
its replacement. Cancel or Escape changes nothing, and a bad file is refused without asking. If another
tab changes the profile while the question is open, that change is kept, and the page says so.

## The time step

The export's **Time step** is 1, 5, 10, 20, 25 or 50 ms. It starts at 1, lasts until you reload, and is
no part of the profile, Save or Undo.

In the dialog's tables and both downloads, each pulse's start and end go to the nearest multiple of the
step, and a tie goes to the later one. Times stay in milliseconds. Silence before a track's first pulse
or after its last may round away. A signal can't be exported at a step if:

1. its length isn't a whole number of steps,
2. a pulse would shrink to nothing, or
3. the silence between two pulses on a track would.

The dialog names each such signal with the first of those reasons that fits, and shows no tables for
it. Neither download is offered until they're all mended, or you pick a step that suits them.

Only the export is rounded. The editor, the handset, the verdicts and the log go by the signals as
they're drawn. So the dialog warns of whatever the step makes worse, at the pace that's set, under any
tile's muting:

- A pair is worse if it goes from "Clear" to a close call, or from either to confusable. It's named
  once, with the worst verdict that it falls to, and the senses of the first tile where it does.
- A signal is worse if it's noticed as drawn and unnoticed once rounded. It's named once, with the
  senses of the first such tile.

Confusable pairs come first, then unnoticed signals, then close calls. Each kind is in the order of the
signals' list, with pairs by their first signal and then their second. The warning counts them, and a
long list scrolls. It shows whichever signal is chosen, and changes neither download. While any signal
is refused, there's only that refusal.

## The scan log

**The file** is CSV, with up to 50,000 scans. Its headings are `time`, `signal` and optionally `device`,
in any order or case. Other columns and blank rows are ignored. A time is whole milliseconds since
1970, or UTC like `2027-01-08T06:00:00.250Z`, where the T may be a space and the Z left out. A file with
a missing heading, a bad time, an empty signal, or no or too many scans is refused. So is one where a
row has anything but blank cells beyond the heading row's last cell, even if that heading is blank. The
page gives the reason and the first bad row, as a spreadsheet numbers it, and keeps the previous log.

Whenever no scan names a device, the overview's line and the panel both say that all the scans were
taken as one device's. That doesn't change the line's color.

**A name** in the log means the signal of exactly that name, or else the first that reads alike. You
assign each other name to a signal's name or to "No signal". An assignment lapses while no signal has
that name. Unassigned and "No signal" scans play nothing and cut nothing.

**Each device plays separately,** by the burst's rules, in order of time and then row. A played scan's
*window* runs until the next signal starts on its device, without limit for the last. A scan with a
signal gets the first result that fits, under the present muting:

| Result | When | The other signal |
|-|-|-|
| Dropped | It was held off, or replaced in the same millisecond | The one that played in that millisecond |
| Confusable | It matches another signal throughout its window | The first such in the list |
| Unnoticed | It gives nothing on an unmuted track in its window | |
| Close call | Against some other signal, its window has no unbroken 50 ms of difference | The first such in the list |
| Clear | Otherwise | |

The panel counts each result for each signal, and lists the scans that aren't Clear: highest priority
first, then in that order, then by row. Choose one to draw and play its device's second before and
after. **Download the list** has every page of it.

**The overview's line** is red if, under the present muting or any tile's, a scan is Confusable, or a
High or Critical one is Dropped. Otherwise it's amber if any is Unnoticed, a Close call or unassigned.
Otherwise it's green. Its **See why** sets the first muting that gives that color, trying the present
one and then the tiles, and goes to the panel. Unassigned names alone leave the muting as it is.

Results follow every edit and muting. They wait for the release of a drag, an arrow key on a pulse, or
any key that's repeating, so that the editor keeps up. Each repeat is still saved, as a step of its own.
With the largest log and the sample, the results followed a key's release in 0.3 s. With the largest
profile too, an edit took about half a second. That profile's own pairs take about 55 ms a step, log or
no log, so there a key that's held for two seconds ends over a second behind.

The log and its assignments last until you close it, open another or reload. They're no part of the
profile, Save or Undo, and change no headline, tile, pair, burst or export.

## Limits

- Lengths aren't rounded, since exported times have to add up exactly to the signal's length. So a
  signal of 150 ms is refused at a step of 20. At that step, two of the sample's are.
- A signal counts as noticed if it gives just 1 ms on an unmuted track before the next scan.
- A log's numbers are always read as milliseconds, even if they were meant as seconds or microseconds.
- In a log, two ditto marks (") quote the rows between them, so those aren't read as scans.
- A long name without spaces can widen the page on a phone.
- High contrast hides the pulses.

## Where the brief is silent

- A scan cuts off a signal of the *same* priority, since the worker needs the latest answer. A signal
  of a lower priority is dropped, and not queued, since a late beep would seem to answer another scan.
- So any signal can be cut off by the very next scan, and every pair is judged on the time between
  two scans, whether or not it's in the burst. Scans are evenly spaced, so set the fastest real pace.
- Two pulses match only if they have the same color, pitch or strength. So red against green counts
  as a difference, though the two look alike to some people.
- A pair is "Clear" if it has an unbroken stretch of at least 50 ms before the next scan, in every
  millisecond of which the two differ on some unmuted track. The track may change along the way. A
  pair that differs before the next scan without such a stretch is a "close call", and its explanation
  gives the longest stretch. The 50 ms is a rule of thumb, and not a measurement.
- The headline is red if the present muting or any tile has a confusable pair. Otherwise it's amber if
  one has an unnoticed signal, which gives nothing on an unmuted track before the next scan, or failing
  that a close call. Otherwise it's green. For each of the three, it takes the present muting and then
  the tiles in order, and names the first such signal in the list, or pair in the table's own order.
  **See why** sets that muting, and goes to that note or pair.
- Silence at the end of a signal counts toward its length, and holds off lower priorities.
- A signal can be dropped if another of a higher priority is longer than the time between scans. The
  overview lists every such signal in the list's order, whatever is in the burst or muted. With each
  it names the longest signal that can hold it off, the first in the list on a tie. A long list
  scrolls. This changes no tile, nor the headline.
- A change of the pair, the muting, the pace, the playback speed or Sound drops the blind test's score
  and any open question.
- A log has to be UTF-8. A UTC time has exactly three decimals, and no offset. Spaces around a heading,
  a time or a device don't count, and if a heading comes twice, the first is used.
- Devices that differ in case are different devices, and the scans that name none share one.
- A log's other names are listed and assigned by their exact spelling, so `E17` and `e17` are two. An
  assignment needs a signal of exactly the name that was chosen, and gives way to one that has the log's.
- If a row is repeated, the first is Dropped for its own signal, since it's replaced in that millisecond.
  A log can't tell it from a second scan.
- If the line is amber both for unassigned names and for a result, **See why** goes to the result.
- The list has no filter. It and its download give each time as the log wrote it. A chosen scan stays
  drawn once it's Clear. Marks and slivers that are under 5 ms apart are drawn as one, though all are
  played.
- A profile has up to 12 signals and 16 scans, and a signal has up to 30 pulses in 3 seconds.
- A pulse may last just 1 ms, though the drawn handset may not show one that's shorter than a frame.
- The exports are in no maker's format. Each row of a track has `state` (on or off), `cue`,
  `start_ms` and `duration_ms`. Pulses that touch are two "on" rows, at any step. In the CSV, a name
  that a spreadsheet could run as a formula is marked with a `'`, which a reader has to take off.
- A name is taken if it differs from another only in case, extra spaces, hidden characters or how
  an accent was typed. A profile that has two such names already still opens.

## The rules that it keeps

The points under each rule below are proved, within these limits:

- The proofs cover the functions in site/src/rules. What the page passes to them, and how it shows
  their answers, is only tested.
- Verdicts are proved for the signals as they're drawn, at the pace that's set or a log's own times.
  They don't cover faster scanning. Of a rounded export, they cover just what the step makes worse.
- Which names read alike is only tested, both in the editor and in a log.
- Working out the pairs, the tiles' counts and a track's rows is proved to finish without a panic. For
  the rest, what's proved is that any answer is right.

**A lower-priority signal never cuts off a higher one** (burst.stet, drops.stet, profile.stet).

- Each scan calls for its own signal, and the priorities go Low, Normal, High, Critical.
- In any burst, signals play one at a time. One stops early only where another of the same or a
  higher priority starts, and one is dropped only while a higher one is playing. A signal that
  outranks all the rest plays in full.
- At every millisecond, the handset is given the signal that's playing then.
- A signal is listed as droppable exactly when some burst at this pace would drop it. They're in the
  list's order, and each is named with the longest signal that holds it off, the first on a tie.

**Two signals that match on every unmuted track until they're interrupted are always reported**
(compare.stet, report.stet, wording.stet).

- The report has each pair once, with the worst verdicts first, and calls a pair confusable exactly
  when the two match until the next scan. No burst at that pace can cut off a signal that still
  matches another without that pair being called confusable.
- In every pair, "Distinct after" is the first millisecond at which they differ, "Differs for" is
  how long in all they differ before the next scan, and the longest stretch is the longest unbroken
  part of that.
- A pair is "Clear" exactly when it differs for 50 ms unbroken before the next scan. Any other pair
  that differs by then is a close call.
- There's a tile for every mix of senses, and its counts of confusable pairs, close calls and
  unnoticed signals are exact. It always gives the count of any confusable pairs, and says "Clear"
  just when all three counts are 0.
- If any two signals match, under the present muting or any tile's, there's a warning for the
  headline, and the pair that it names is confusable.
- The headline is green exactly when every signal is noticed and every pair is "Clear", under the
  present muting and every tile's. A signal counts as noticed if it gives even 1 ms on an unmuted track
  before the next scan.
- Otherwise the headline is about a muting with the worst fault: a confusable pair, then an unnoticed
  signal, then a close call.

**Exported on and off times add up exactly to each signal's length** (pulse_table.stet, sheet.stet).

- Each track's rows add up to the signal's length. At every millisecond, they give just what the
  signal does once it's rounded to the time step.
- Read back, the JSON and the CSV both have every signal in order, with its own name, priority and
  length, and those rows under the right track. The CSV's reader has to take off any `'` that stops a
  name from running as a formula.

**Every exported time is a whole number of steps, and no pulse is lost** (rounding.stet, pulse_table.stet).

- Every row starts at and lasts a whole number of steps, and a track's rows still add up to the length
  of the signal as it was drawn.
- Each pulse is one "on" row with its own cue. Its start and end are the nearest steps, the later on a
  tie, and so within half a step of where they were drawn. Pulses keep their order on a track, and two
  touch just if they were drawn touching.
- A signal is refused exactly when one of the three reasons in "The time step" fits, and it's given the
  first that does. The pulse or silence that's named is really in the signal, and would really vanish.
- There's a download exactly when no signal is refused, and it has them all, in order. At 1 ms none is
  refused, and no time changes.

**The export dialog names exactly the pairs and signals that rounding makes worse** (setbacks.stet).

- Given the signals as drawn and as exported, a pair or a signal is listed exactly when "The time step"
  calls it worse. It's listed once, with that verdict and tile, and in that order.
- If a tile calls a pair "Clear", and it isn't so once it's exported, the pair is listed.

**In a log too, a lower-priority signal never cuts off a higher one** (replay.stet).

- On each device, signals play one at a time, and a window ends just where the next one starts. If that
  cuts a signal off, the next has the same or a higher priority.
- A scan is dropped only for the signal that's playing on its device in that millisecond. That signal
  has a higher priority, or else has the same priority and time and comes no earlier in the file.

**A played scan that matches another signal throughout its window is always Confusable**
(scan_result.stet, log_line.stet, log_report.stet).

- Under any muting, each scan has the first result that fits, and names the right other signal.
- The list has each scan that isn't Clear once, by priority, then result, then row.
- The overview's line has the color that "The scan log" gives for those results. The muting for
  **See why** gives that color too, or is the present one if the only fault is unassigned names.

**Every scan is counted exactly once** (log_names.stet, replay.stet, log_report.stet).

- Each name is matched to a signal as "The scan log" says.
- Each scan that was read is replayed once, with its name's signal, or else is counted once as "No
  signal" or as unassigned. That every row of the file is read, with the right time, is only tested.
- Each signal's count of each result is exact, and they add up to the scans that were replayed.

**An edit does just what was asked** (signal.stet, profile.stet, gesture.stet).

- No edit can make pulses overlap on a track or outlast their signal, give two signals exactly the
  same name, or leave a scan without its signal.
- No edit gives a signal a name that reads like another's, though an opened file may have two.
- An edit is refused just when it would break one of those rules or a limit, or its signal has gone,
  and then nothing changes. Otherwise it leaves all else alone, except that a signal grows to hold a
  pulse, a new signal gets a name that's free, and a deleted one takes its scans with it.
- A pulse that's dragged, or drawn from an empty spot, stays clear of its neighbors. So does one
  that's added by +, which finds it a place unless the track is full or the signal has 30 pulses.

A profile from a file or from the browser is checked as it's read. It's refused if pulses overlap or
outlast their signal, two signals have exactly the same name, or a scan has no signal.

These are only tested:

- What the page passes to the rules, and what it draws. The table of pairs and its tally, the tiles,
  the headline, the droppable signals, the marks on the tabs, the notes on unnoticed signals and the
  fate of each scan are compared with plain models, on generated profiles of up to six signals. The
  handset, the timelines, the downloads, the controls, Undo and saving have examples.
- What the page shows of a log. Its counts, its download, the line's color and which muting **See why**
  sets are compared with a plain model, on generated logs of up to ten scans. Rows of any width are
  generated too. The rest of reading the file, the note that no device is named, each other name's
  count, the list's cells, the line's words and a chosen scan's drawing and playback have examples.
  Speed was measured by hand, with `stet profile site/src/app.tests --only follows`.
- That the pace that's shown is the one that's kept, however a touch on the slider goes or ends.
- Which notes go to the speaker. On generated bursts, they're compared with the signal that's playing.
  The patterns that go to a phone's motor have examples.
- That the keyboard reaches each pulse's fields, that a touch loses no entry or drag, and that an entry
  loses no click or tap.
- The figures that the claims share with the code: a profile's limits, and the sizes of the time steps.
- "First difference", the order of pairs that have the same verdict, which of two equally bad tiles
  heads the page, what an amber headline names, the reason given for a refusal, and the rest of the
  wording.
- That the page asks before it replaces a profile, and that the blind test starts over.
- How the files spell their headings and values.
- That the dialog and both downloads use the chosen time step, which refused signals the dialog names
  and in what words, and how long the step lasts. Its warning's sentences are compared with a plain
  model's verdicts on the downloaded JSON, for 24 random profiles of four signals.
- That a drag moves a pulse or draws one at all, and how far.

No test checks how those notes really sound, how a phone really vibrates, or that work really outlasts
a crash. A page can't set the strength of a phone's motor, so there a soft buzz feels like a strong one.

    stet prove --thorough
    stet test --thorough --scripts    # needs Chromium

## The code

In site/src, rules/ has plain functions and their claims, state/ has the vars, and views/ has the
markup and its styles.

The page uses Stet's look, data_table, sortable, undo, uploads, icons, dialog, toasts, tabs, menus,
tooltips and shortcuts. It leaves out these:

- zoomable, since a drag on a timeline draws a pulse, and can't also pan
- panes, since the timelines scale to fit and the handset needs no more room
- combobox, since a menu or a select is enough for 12 signals
- code_view and diff_view, which are for text, where the exports are shown as tables and pairs are
  compared over time

The droppable signals are a list that wraps, and not a data_table, whose rows would take too much room.
