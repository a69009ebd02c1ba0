# Voice Leveling Curve

A page for finding compressor settings that even out the voices in a podcast. Bend the curve from
incoming to outgoing loudness, and see quiet speakers rise, shouts soften and hiss creep up between
words. It runs in the browser, with no server, and keeps your work there.

It's written in Stet, whose pages are experimental. It has only been tried in Chromium.

    stet run --watch    # serves it at http://127.0.0.1:8080
    stet test           # runs the tests
    stet prove          # proves the claims
    stet release        # writes the site to site/dist

## Using it

1. Pick a made-up conversation, or choose **Paste readings**.
2. Drag the curve's points, or the line itself to add one. The arrow keys move a point, Delete
   removes it, Escape abandons a drag, and Ctrl+Z undoes.
3. Set how quickly the compressor reacts and lets go, and drag your ceiling and your noise limit.
4. Click a flag to zoom in on it. **Listen** hums the levels that are in view, before or after.
5. Try a suggestion. Then copy the settings, or download the levels.

Readings are in dBFS, with who's speaking or `pause` after them. A line may have several levels, or
a time in seconds and one level.

    -21.5 -19.0 Maya
    -63.2 pause
    -36.4 Theo

With bare levels, the page guesses the pauses and splits the speech into a louder and a quieter
voice. It takes up to 36,000 readings and 12 speakers. Levels are rounded to 0.01 dB as they're read,
and anything below −120 dB counts as −120.

A reading's time is the one that was pasted, less the first reading's, kept to a microsecond. The
page cuts it to a hundredth of a second, and the download rounds it to a thousandth. The recording
lasts until its last time, plus the average space between two readings. Times only have to be roughly
even: the compressor treats them as even and the plot draws every reading equally wide, while the
time axis, the zoom and **Listen** follow the times.

Each kind of flag has its own row of icons over the plot. Where a row has no room for them all it
shows fewer, and the closest zoom shows every one. The Flags table always lists them all.

## What the words mean

- The **compressor** follows the level in decibels with a lag, and applies the curve's gain for the
  level that it hears. It works on readings and not on sound, and yours may follow them differently.
- The **gap** is between the average levels of the loudest and the quietest speaker.
- A **word** is an unbroken run of one speaker's readings. Its beginning is **swallowed** if its
  first 60 ms get at least 4 dB less gain than the curve gives its loudest moment.
- **Swelling hiss** is a pause in which any reading comes out over the noise limit. A level that's
  exactly at a limit is within it.

## The rules

These are proved for every recording and every setting, in site/src/rules.

- The output has as many readings as the input.
- A straight one-to-one curve returns every reading unchanged, whatever the timing.
- No reading gets more gain than one of the curve's points shows, and the points never slope down.
- Every reading over the ceiling, and every pause over the noise limit, is flagged. If both limits
  are kept everywhere, there are no such flags.
- A suggestion keeps every reading within the ceiling, and every pause within the noise limit. It
  also makes the gap narrower than the recording's own, or leaves it at 1 dB or less. Both are
  checked on every call: a search proposes settings, and the proof is that any which fail the check
  are dropped. The averaging behind the gap is only tested.
- At any zoom and width, every kind of flag that's in view is given an icon, and no two icons of one
  kind are given overlapping places. That they're drawn in those places, and that the rows are
  apart, is only tested.

These are only tested.

- That the search finds anything, and that it raises the quiet speaker without swallowing words. It
  can come back with fewer than three suggestions, and if it has none the page says so.
- The compressor's lag, the gain between two points, and which beginnings are swallowed.
- Reading pasted text, and guessing its marks.
- That the times which are shown and downloaded are the pasted ones. Only the lookup between a
  reading and its time is proved.
- That the closest zoom has an icon for every flag.
- All that the page shows, saves and exports. The tests check which levels are sent to be played,
  but not the sound that comes out.

## The code

site/src/rules has plain functions and their claims, site/src has the state, and site/src/views has
the panels. The page uses Stet's look, data tables, dialog, uploads, range slider, toasts, tooltips,
shortcuts, icons and undo. It leaves out extra/zoomable, which scales a picture in both directions,
since the plot has to zoom in time alone and be redrawn in more detail.
