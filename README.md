# Scanner Beep and Buzz

An editor for a handheld scanner's light, tone and vibration signals. It finds the pairs that workers
could confuse when rapid scanning cuts them short. It's a web page with no server, written in Stet.
Stet's pages are experimental, and this one has been tried only in Chromium.

    stet run --watch    # serves the page, and prints its address
    stet release        # writes the site to site/dist

## Using it

The page opens on a sample in which a wrong item feels just like a good scan. **See why** shows that.

1. **Signals.** Drag along a track to draw a pulse, or press + and type its times. Give each signal a
   priority.
2. **Burst.** Line up some scans, set their pace, and play them on the handset. Earplugs, gloves and
   looking away each mute a track.
3. **Pairs.** See how soon each pair can be told apart, compare two side by side, and try them
   yourself in a blind test. The top of the page has the verdict for every mix of senses.
4. **Export** the pulse tables as CSV or JSON.

Your work is kept in the browser. **Save** and **Open** move it through a file, and `?` lists the keys.

## Where the brief is silent

- A scan cuts off a signal of the *same* priority, since the worker needs the latest answer. A signal
  of a lower priority is dropped, and not queued, since a late beep would seem to answer another scan.
- So any signal can be cut off by the very next scan, and every pair is judged on the time between
  two scans, whether or not it's in the burst. Scans are evenly spaced, so set the fastest real pace.
- Two pulses match only if they have the same color, pitch or strength. The page doesn't know that
  red and green look alike to some people.
- A pair that differs for under 50 ms before the next scan is a "close call". That figure is a rule
  of thumb, and not a measurement.
- Silence at the end of a signal counts toward its length, and holds off lower priorities.
- A profile has up to 12 signals and 16 scans, and a signal has up to 30 pulses in 3 seconds.
- The exports are in no maker's format. Each step of a track has `state` (on or off), `cue`,
  `start_ms` and `duration_ms`. Pulses that touch are two "on" steps in a row.

## The rules that it keeps

These are proved for the functions in site/src/rules, whenever they return.

**A lower-priority signal never cuts off a higher one** (burst.stet). In any burst, signals play one
at a time. One stops early only where another of the same or a higher priority starts, and one is
dropped only while a higher one is playing. A signal that outranks all the rest plays in full.

**Two signals that match on every unmuted track until they're interrupted are always reported**
(compare.stet, report.stet). The report has every pair, and calls one confusable exactly when the two
match until the next scan. No burst at that pace can cut off a signal that still matches another
without that pair being called confusable. "Distinct after" is the first millisecond at which they
differ.

**Exported on and off times add up exactly to each signal's length** (pulse_table.stet). That holds
for each track's steps, and for the JSON text when it's read back. The steps also give, at every
millisecond, just what the signal does.

It's also proved that no edit can make pulses overlap on a track or outlast their signal, give two
signals the same name, or leave a scan without its signal.

These are only tested:

- the definitions that the claims share with the code: the order of the priorities, which track a
  pulse is on, when it's on, and when two overlap
- writing the steps as CSV, and the names, priorities and tracks that both files put them under
- "Differs for", close calls, unnoticed signals, and the report's order and counts
- all that the page does with the rules: what it passes them, what it draws, dragging, Undo, saving,
  and which notes it sends to the speaker

Nothing checks how those notes really sound, or how a phone really vibrates. The handset is drawn
once a frame, so a pulse that's shorter than a frame may be heard and not seen.

    stet prove --thorough
    stet test --thorough --scripts    # needs Chromium

## The code

In site/src, rules/ has plain functions and their claims, state/ has the vars, and views/ has the
markup and its styles.

The page uses Stet's look, data_table, sortable, undo, uploads, icons, dialog, toasts, tabs, menus,
tooltips and shortcuts. It leaves out these:

- zoomable, since a drag on a timeline draws a pulse, and can't also pan
- panes, since the timelines scale to fit and the handset needs no more room
- combobox, since a menu is enough for 12 signals
- code_view and diff_view, which are for text, where the exports are shown as tables and pairs are
  compared over time
