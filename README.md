# Scanner Beep and Buzz

This is an editor for the light, tone and vibration signals of a handheld scanner. In a loud
warehouse, a wrong-item warning can feel just like a good scan, above all when the next scan cuts it
short. The page finds the pairs of signals that a worker could confuse, so that a device
administrator can mend them, and then exports the on and off times for her scanners.

It's a web page with no server, written in Stet. Stet's pages are experimental, and this one has
been tried only in Chromium.

    stet run --watch    # serves the page, and prints its address
    stet release        # writes the site to site/dist

## An example

The page opens on a sample of five signals. If you've changed it, press **Restore the sample**.

1. The headline at the top is red: "By feel alone, “Good scan” and “Wrong item” could be confused."
   Press **See why**. The page mutes the light and the tone, and draws the pair side by side. They
   match for 220 ms, and the next scan can come at 200 ms.
2. In the Signals panel, choose the **Wrong item** tab. Click the first pulse on its Vibration
   track, and press **soft**. The headline turns amber: "By feel alone, “Good scan” and “Order
   complete” are a close call."
3. Choose the **Order complete** tab, and click the second pulse on its Vibration track. Type `150`
   in **Starts at**, and press Enter. The headline turns green: "Every pair differs within 200 ms,
   by any one sense."
4. Press **Export**, and then **Download CSV**. The file is pulse-tables.csv. These are its
   headings, and the buzzes that you mended first:

       signal,priority,length_ms,track,state,cue,start_ms,duration_ms
       Wrong item,high,400,vibration,on,soft,0,100
       Wrong item,high,400,vibration,off,,100,120
       Wrong item,high,400,vibration,on,strong,220,180

You can also play a burst of scans on the drawn handset, or open a real shift's log to see which
scans would have misled a worker. `?` lists the keys.

## How it works

### Signals

A *signal* is the scanner's answer to one scan. It has a name, a length, a priority, and *pulses* on
three tracks: light, tone and vibration. Drag along a track to draw a pulse, or press + and type its
times. On a pulse, Enter goes to its fields. A signal grows to hold its pulses, which can't outlast
it or overlap on a track.

No signal can take another's name, or one that *reads like* it by differing only in case, extra
spaces, hidden characters or how an accent was typed. A new signal gets a name that's free, and a
deleted one takes its scans with it.

What you type counts once you press Enter or leave the field. If you leave it by a click or a tap,
that does its own job too.

### The pace and the priorities

The *burst* is a row of evenly spaced scans, and the *pace* is the time between two of them. Set it
to your fastest real pace. A tap, a finished drag or a key on its slider sets it, while a touch
that's cancelled or that scrolls the page doesn't. So once you let go, the pace that's shown is the
one that's kept.

The priorities go Low, Normal, High, Critical, and a scanner plays one signal at a time. A scan cuts
off a signal of the same or a lower priority, since the worker needs the latest answer. If a higher
one is playing, the new signal is *dropped*. It isn't queued, since a late beep would seem to answer
another scan. Silence at the end of a signal counts toward its length, and so holds off lower
priorities too.

A signal can therefore be dropped if another of a higher priority is longer than the pace. The top
of the page lists all that can be, in the signals' order, whatever is in the burst or muted, and
scrolls if they're many. With each it names its *holder*, the longest signal that can hold it off,
or the first on a tie.

### Pairs

Looking away, Earplugs and Gloves each mute a track, and a *muting* is any choice of them. Two
signals *match* while they give the same color, pitch and strength on every unmuted track. Any
signal can be cut off by the very next scan, so every pair is judged on the time between two scans,
whether or not it's in the burst.

- A pair is *confusable* if it matches until the next scan.
- It's *Clear* if it differs for an unbroken 50 ms before then. The track may change along the way.
- Otherwise it's a *close call*, and its explanation gives its longest stretch of difference.

A signal is *unnoticed* if it gives nothing on an unmuted track before the next scan.

The Pairs panel lists the worst verdicts first. "Distinct after" is the first millisecond at which a
pair differs, and "Differs for" is how long in all it differs before the next scan. You can compare
a pair side by side, and try it yourself in a blind test. A change of the pair, the muting, the
pace, the playback speed or Sound drops that test's score and any open question.

### The tiles and the headline

A *tile* is one of the seven buttons under the headline. There's one for each mix of senses that a
worker may be left with, from "All senses" to "Feel alone", and pressing it sets that muting. It
counts its confusable pairs, or else its unnoticed signals, or else its close calls. With none of
those, it says "Clear".

The headline covers the present muting and every tile's.

- It's **red** if any of them has a confusable pair.
- Otherwise it's **amber** if one has an unnoticed signal, or failing that a close call.
- Otherwise it's **green**.

For each of those three faults, it tries the present muting and then the tiles in order. It names
the first such signal in the list, or the first such pair in the table's own order. **See why** sets
that muting, and goes to that signal's note or that pair.

### Export

Export gives each signal a table for each track, as CSV or JSON, in no maker's format. Each row has
`state` (on or off), `cue`, `start_ms` and `duration_ms`, and a track's rows add up to the signal's
length. Each pulse is one "on" row, even if it touches another. In the CSV, a name that a
spreadsheet could run as a formula is marked with a `'`, which a reader has to take off.

The **Time step** is 1, 5, 10, 20, 25 or 50 ms, and starts at 1. In the dialog's tables and both
downloads, each pulse's start and end go to the nearest multiple of the step, and a tie goes to the
later one. Times stay in milliseconds. Silence before a track's first pulse or after its last may
round away. A signal is *refused* at a step if:

1. its length isn't a whole number of steps,
2. a pulse would shrink to nothing, or
3. the silence between two pulses on a track would.

The dialog names each such signal with the first of those reasons that fits, and shows no tables for
it. There's no download until you mend them all, or pick a step that suits them.

The rest of the page goes by the signals as they're drawn. So if no signal is refused, the dialog
warns of whatever the step makes worse on any tile, at the pace that's set. You can still download
the tables.

- A pair is worse if it goes from Clear to a close call, or from either to confusable. It's named
  once, with the worst verdict that it falls to, and the senses of the first tile where it does.
- A signal is worse if it's noticed as drawn and unnoticed once rounded. It's named once, with the
  senses of the first such tile.

The warning counts them, and shows whichever signal is chosen. Confusable pairs come first, then
unnoticed signals, then close calls. Each kind is in the signals' order, with pairs by their first
signal and then their second. A long list scrolls.

### The scan log

**The file** is CSV in UTF-8. Its headings are `time`, `signal` and optionally `device`, in any
order or case, and if one comes twice, the first is used. Other columns and blank rows are ignored,
and so are spaces around a heading, a time or a device. A time is whole milliseconds since 1970, or
UTC like `2027-01-08T06:00:00.250Z`, with exactly three decimals and no offset. The T may be a
space, and the Z may be left out.

A file is refused if it has a missing heading, a bad time, an empty signal, or no or too many scans.
So is one where a row has anything but blank cells beyond the heading row's last cell, even if that
heading is blank. The page gives the reason and the first bad row, as a spreadsheet numbers it, and
keeps the previous log.

**A name** in the log means the signal of exactly that name, or else the first that reads like it.
Other names are listed by their exact spelling, so `E17` and `e17` are two, and you assign each to a
signal's name or to "No signal". An assignment lapses while no signal has exactly the name that you
chose, and gives way to a signal that has the log's name. Unassigned and "No signal" scans play
nothing and cut nothing.

**Each device plays separately,** by the priorities above, in order of time and then row. Devices
that differ in case are different, and the scans that name none share one. If no scan names a
device, the panel and the log's line both say that all the scans were taken as one device's.

A played scan's *window* runs until the next signal starts on its device, without limit for the
last. A scan with a signal gets the first **result** that fits, under the present muting:

| Result | When | The other signal |
|-|-|-|
| Dropped | It was held off, or replaced in the same millisecond | The one that played in that millisecond |
| Confusable | It matches another signal throughout its window | The first such in the list |
| Unnoticed | It gives nothing on an unmuted track in its window | |
| Close call | Against some other signal, its window has no unbroken 50 ms of difference | The first such in the list |
| Clear | Otherwise | |

So if a row is repeated, the first is Dropped for its own signal, since a log can't tell a repeat
from a second scan.

**The panel** counts each result for each signal, and lists all the scans that aren't Clear. They go
by highest priority, then in the order of the results above, then by row. **Download the list** has
every page of it, and both give each time as the log wrote it. Choose a scan to draw and play its
device's second before and after. It stays drawn if an edit makes it Clear. Marks and slivers that
are under 5 ms apart are drawn as one, though all are played.

**The log's line** is under the tiles. It's red if, under the present muting or any tile's, a scan
is Confusable, or a High or Critical one is Dropped. Otherwise it's amber if any is Unnoticed, a
Close call or unassigned, and otherwise it's green. Its **See why** goes to the panel, and sets the
first muting whose results give that color, trying the present one and then the tiles. If the only
fault is unassigned names, the muting stays as it is.

The results follow every edit and muting. So that the editor keeps up, they wait for the release of
a drag, an arrow key on a pulse, or any key that's repeating. Each repeat is saved as a step of its
own.

### Keeping your work

The signals, the burst and the pace make up a *profile*. It's kept in the browser, each change to it
can be undone, and **Save** and **Open** move it through a file. The time step and the log are no
part of it. The step lasts until you reload, and a log and its assignments until you close it, open
another or reload.

A profile from a file or from the browser is checked as it's read. It's refused if pulses overlap or
outlast their signal, two signals have exactly the same name, or a scan has no signal. It still
opens if two names only read alike.

Open and **Restore the sample** ask first, unless the present profile is the untouched sample or
equals its replacement. Cancel or Escape changes nothing, and a bad file is refused without asking.

If a browser tab finds that it has missed another's change, even one made while that question was
open, it keeps and shows that change, and says that yours wasn't made.

## Limits

- A profile has up to 12 signals and 16 scans, and a signal has up to 30 pulses in 3 seconds. A log
  has up to 50,000 scans.
- The 50 ms that makes a difference Clear is a rule of thumb, and not a measurement.
- Red against green counts as a difference, though the two look alike to some people.
- A pulse may last just 1 ms, and that's enough for its signal to count as noticed. The drawn
  handset may not show one that's shorter than a frame.
- A page can't set the strength of a phone's motor, so there a soft buzz feels like a strong one.
- Export doesn't round lengths, since the times have to add up to them exactly. So two of the
  sample's signals are refused at a step of 20 ms.
- A log's numbers are always read as milliseconds, even if they were meant as seconds or
  microseconds.
- In a log, two ditto marks (") quote the rows between them, so those aren't read as scans.
- In a log, an unquoted comma gets through if it pushes no filled cell past the headings.
- A held key lags with the largest profile, whose pairs take about 55 ms a step, log or no log. Two
  seconds of it end over a second behind. With the largest log too, an edit takes about half a
  second. With that log and the sample, the results follow a key's release in 0.3 s.
- A long name without spaces can widen the page on a phone.
- High contrast hides the pulses.

## What's proved

The proofs cover the functions in site/src/rules, for the signals as they're drawn, at the pace
that's set or a log's own times. They don't cover faster scanning, and of a rounded export's
verdicts they cover just what gets worse. Working out the pairs, the tiles' counts and a track's
rows is proved to finish without a panic. For the rest, what's proved is that any answer is right.

- **A lower-priority signal never cuts off a higher one.** In any burst, and on each of a log's
  devices, signals play, stop and are dropped only by the rules above. In a burst, the handset is
  always given the signal that's playing, and one that outranks all the rest plays in full. The list
  of signals that can be dropped has exactly those that some burst would drop, in order and with the
  right holder.
- **Two signals that match until they're interrupted are always reported,** whatever the burst. Each
  pair is listed once, worst first, and its verdict, "Distinct after", "Differs for" and longest
  stretch are exact.
- **The tiles and the headline hide no fault.** There's a tile for every mix of senses, and its
  counts are exact. It always shows the count of any confusable pairs, and says "Clear" just when it
  has no fault. If a pair is confusable, the headline is red and names one that is. It's green
  exactly when there's no fault, and otherwise is about a muting with the worst kind.
- **Exported on and off times add up exactly to each signal's length.** Read back, both files have
  every signal in order, with its name, priority, length and rows. The rows are whole steps, and
  give just what the rounded signal does. Each pulse has its own row and cue, is rounded as above,
  and keeps its order. Two touch just if they were drawn touching.
- **Export refuses and warns of just what it should.** A signal gets the first reason that fits, and
  any pulse or silence that's named would really vanish. There's a download exactly when no signal
  is refused. At 1 ms none is, and no time changes. The warning has exactly the pairs and signals
  that are worse, with the right verdicts, tiles and order.
- **Every scan that's read from a log is counted once, and judged rightly.** Its name means the
  right signal, and it has the right result and other signal. So a played scan that matches another
  signal throughout its window is always Confusable. The counts and the list are exact, and so is
  the line's color. Its **See why** has a muting that gives that color, or the present one if only
  names are at fault.
- **An edit does just what was asked.** It's turned down, and changes nothing, just when it would
  break a limit or a rule in "Signals", or its signal has gone. Otherwise it leaves the rest alone,
  except as that section says, and no scan is left without its signal. A pulse that's dragged, drawn
  from an empty spot or added by + stays clear of its neighbors, and + finds it a place if there is
  one.

## What's only tested

What the page passes to the rules, and how it shows their answers, is only tested. Plain models
check these:

- the pairs, the tiles, the headline, the unnoticed and droppable signals, the marks on the tabs,
  the burst and the speaker's notes, on generated profiles of up to six signals;
- a log's counts, download, color and **See why**, on generated logs of up to ten scans;
- the sentences of Export's warning, against the downloaded JSON of 24 random profiles.

Other tests, mostly of examples such as the one above, check these:

- which names read alike, and the sizes of a profile's limits and the time steps, which the claims
  share with the code;
- the order of pairs with the same verdict, which of two equally bad tiles heads the page, and what
  an amber headline names;
- "First difference", the reason that's given for turning something down, the files' spellings and
  the rest of the wording;
- that every row of a log is read, with the right time, and all else that its panel shows and plays;
- that Export uses the chosen step, and names the signals that it refuses;
- the controls, keys, drags, touches and entries, the timelines, the handset, the motor's patterns
  and the blind test;
- all of "Keeping your work".

No test checks how the notes really sound, how a phone really vibrates, or that work really outlasts
a crash. Speed was measured by hand, with `stet profile site/src/largest.tests --only follows`.

## The code

    stet prove --thorough
    stet test --thorough --scripts    # needs Chromium

In site/src, rules/ has plain functions and their claims, a file for each subject, while state/ has
the vars and views/ has the markup and its styles. The code calls the pace `gap`, as a saved profile
does. What happens during a press is in three files of state/: pace.stet for the slider,
entries.stet for a field that's being left, and held_keys.stet for a key.

Each file's tests are beside it. The plain models of the report and the log are in models/, the
largest inputs are in largest.tests, and a phone's layout is in phone.tests. Their helpers are in
rules/helpers.tests and views/steps.tests. Never merge a plain model or a claim's spec function with
the code that it checks, since one slip would then change both.

The page uses Stet's look, data_table, sortable, undo, uploads, icons, dialog, toasts, tabs, menus,
tooltips and shortcuts. It leaves out these:

- zoomable, since a drag on a timeline draws a pulse, and can't also pan
- panes, since the timelines scale to fit and the handset needs no more room
- combobox, since a menu or a select is enough for 12 signals
- code_view and diff_view, which are for text, where the exports are shown as tables and pairs are
  compared over time

The droppable signals are a list that wraps, and not a data_table, whose rows would take too much
room.
