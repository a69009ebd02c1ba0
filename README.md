# Voice Leveling Curve

A page for finding compressor settings that even out the voices in a podcast. Bend the curve from
incoming to outgoing loudness, and see quiet speakers rise, shouts soften and hiss creep up between
words. Open your episode, hear it leveled and download it. It runs in the browser, with no server,
and keeps your work there.

It's written in Stet, whose pages are experimental. It has only been tried in Chromium.

    stet run --watch       # serves it at http://127.0.0.1:8080
    stet test --scripts    # runs the tests
    stet prove             # proves the claims
    stet release           # writes the site to site/dist
    stet build && slow/real_sound.py    # tries real playing, and an hour of sound

## Rules that the owner has settled

1. **Silence isn't part of a voice.** A speaker's reading that comes in below −80 dB is silent, and
   one at exactly −80 isn't. Silent readings count in none of that speaker's averages, before or
   after, and so not in the gap or in what a suggestion aims at. They stay in the plot and the
   download, the compressor hears them, and the limits and flags cover them. A speaker with no other
   readings is listed as "silent", and if every speaker is, nothing is suggested. The pauses' average
   and the guessing for bare levels still count such levels.
2. **A cough in a pause has to come out under the noise limit,** even if that takes the suggested
   voices down as far as −60 dB. So when the advice blames the noise limit, it gives the time and
   incoming level of the loudest reading in any pause, the earliest if several tie. It does the same
   when nothing is suggested for speakers who can be heard, and that reading comes in over the limit.
3. **A suggestion may widen a gap as far as 1 dB,** since nobody hears that.
4. **"Unchanged" means as the readings were read:** to 0.01 dB, and no lower than −120. So a straight
   curve returns a pasted −144 as −120, and −23.456 as −23.46.
5. **The page keeps one set of your readings,** and Undo doesn't bring back an earlier one. It covers
   the curve, the timing, the limits and **Catch peaks**.
6. **A straight curve catches nothing,** since it returns every reading unchanged. A peak over the
   ceiling stays there and is flagged, and the page says why. Any bend lets **Catch peaks** work, even
   half a decibel at the curve's far left.
7. **The hum is only a sketch,** and may pass the ceiling even when its readings are within it.

## Using it

1. Pick a made-up conversation, or choose **Open sound** or **Paste readings**.
2. Drag the curve's points, or the line itself to add one. The arrow keys move a point, Delete
   removes it, Escape abandons any drag of a handle or a limit, and Ctrl+Z undoes.
3. Set how quickly the compressor reacts and lets go, and drag your ceiling and your noise limit.
   Turn on **Catch peaks** if the odd knock goes over the ceiling.
4. Click a flag to zoom in on it. Point at the plot for a reading's figures, or slide a finger along
   it, or Tab to it and use the arrow keys, with Shift for longer steps. **Listen** plays what's in
   view, before or after, or hums it if there's no sound.
5. Try a suggestion. If the advice under them gives a time, choose it to zoom in on that noise.
6. Copy the settings, or download the levels or the sound.

Readings are in dBFS, with who's speaking or `pause` after them. A line may have several levels, or
a time in seconds and one level.

    -21.5 -19.0 Maya
    -63.2 pause
    -36.4 Theo

`pauses`, `silence`, `noise` and `hiss` mean a pause too, and other words are a speaker's name, in any
case. A name can't begin with a digit, a sign or a point, or have a negative number in it. Commas,
semicolons and double quotes are dropped from it, and so are the words `dB` and `dBFS`, so `Ana DB` is Ana.

A minus can be any of `-` `−` `–` `—` `‐` `‑` `‒`. Other dashes, such as the full-width `－`, aren't read
as one: such a level may be refused, or with no warning be skipped as a heading or become part of a
name. A comma between two whole numbers is a decimal point if the second has no sign and no other comma
adjoins them, so `-20,0` is one level. The page takes up to 36,000 readings and 12 speakers. Levels are
rounded to 0.01 dB as they're read, and anything below −120 dB counts as −120.

The dialog also opens a text file of up to 4 MB, which has to be in UTF-8. One in UTF-16, or in
Windows-1252 with accents, is refused as not being text. It asks before Escape or a reload discards new
text, but a file replaces the text without asking. Any change to the text puts the threshold back to
the guess.

With bare levels, the page guesses the pauses and splits the speech into a louder and a quieter
voice. It takes the quietest twentieth for hiss, so with fewer pauses than that it may take a soft
speaker for one, and the threshold has to be set by hand. It looks past digital silence for hiss at
−50 dB or below.

For bare levels or a sound file, the dialog warns you if an unbroken run of readings that count as
speech stays at or below −50 dB for 0.4 s or more. That may be hiss, which your noise limit won't cover
unless you raise the threshold. It gives the start and the average level of the longest run, the
earliest if several tie. A run is as long as its readings' times say, may go on from one voice to the
other, and includes any silent readings, as its average does. The warning follows the threshold as you
type it, and you can still accept. **The guess can still be wrong with no warning,** as when the hiss
is over −50 dB or its pauses are shorter, or when soft speech is taken for a pause.

A reading's time is the one that was pasted, less the first reading's, kept to a microsecond. The page
cuts it to a hundredth of a second, and the download rounds it to a thousandth. The recording lasts
until its last time, plus the average space between two readings. Times have to be 0.001 to 1 s apart
on average, but only roughly even: the compressor treats them as even and the plot draws every reading
equally wide, while the time axis, the zoom and **Listen** follow the times. A screen reader gives the
zoom's two ends as times.

The ceiling runs from −24 to 0 dB, and the noise limit from −78 to −30. One that you type between two
half decibels goes to the lower, and one outside its range goes to the nearest end.

A mouse drags a limit by its line or its label, to the nearest half decibel. A finger drags it by its
label alone, and an up or down swipe that starts on the plot scrolls the page, even on a line.

Each kind of flag has its own row of icons over the plot. Where a row has no room for them all it
shows fewer, and the closest zoom shows every one. The Flags table always lists them all.

## Catching peaks

With **Catch peaks** on, a reading whose peak plus its gain would be over the ceiling gets just enough
less gain to put that peak exactly at the ceiling. No other reading's gain changes, and the compressor
hears what it did before. It works for sound files, and for pasted readings and made-up conversations,
where a level is its own peak. A straight curve catches nothing, and the hum may still pass the ceiling.

- The plot, the figures, the flags, Listen's After and both downloads show the result. Only swallowed
  beginnings are still judged by the curve and the timing alone.
- By the switch, the page says how many readings were caught, and the most that any lost, to 0.1 dB.
  A smaller loss is given as 0.1 dB, as it is in a flag.
- Suggestions and advice are the same with it on or off, and choosing a suggestion leaves it as it is.
- It starts off, also with settings that were saved earlier, and a reload keeps it. While it's on,
  **Copy settings** ends with a line such as `Catch peaks at -6.0 dB`.

## Your own sound

**Opening.** Choose **Open sound**, or drop a file anywhere on the page. It has to be a WAV: 16-bit or
24-bit, mono or stereo, 8 to 48 kHz, and up to an hour. One that ends early is read as far as its last
whole sample on every channel, and the hour is of what's there. Anything else is refused, as is a file
whose header gives its sound a size of 0.

- Readings are 20, 50 or 100 ms long, the shortest that makes at most 36,000. Each sample belongs to
  the reading that its time falls in. The last may be short, though the plot, the length that's
  shown, a word's beginning and the warning about hiss count it as whole.
- A reading's **level** is the root mean square of its samples over both channels, to the nearest
  0.01 dB. Its **peak** is its largest sample of either sign, rounded up to 0.01 dB. Full scale is 0 dB.
- Pauses and voices are guessed as for bare levels, and you can change the threshold before you accept
  them. They then replace your one set of readings, and no setting changes.
- A cough in a file can't be marked as speech. So the advice says to cut it out, or to open the file
  again with a lower threshold.

**Peaks.** The highest peak, the ceiling's flags, the suggestions and the advice hold each reading's
peak, plus its gain, against the ceiling, and the plot draws those peaks. All else goes by levels. A
level may have been rounded down, so a suggestion keeps a sound's pauses 0.01 dB under the noise limit.

**Hearing and downloading.** Each sample gets its reading's gain, the same on both channels. Between
two readings the gain glides over 5 ms, inside whichever has more, so no sample gets more than its own
reading's. A leveled sample is rounded toward zero, which can't take it over a limit. One that would
pass full scale is held there, and after a download the page says how many were.

- **Listen** loops over what's in view. Before is the original, and After is what you'd download. It
  follows the curve, the timing and **Catch peaks** without starting over.
- **Download sound** saves ep12.wav as ep12-leveled.wav, with the settings as they were when you asked.
  It has the same rate, bit depth, channels and number of samples, but none of the file's notes or tags.
- Opening and downloading show their progress and can be canceled. A refusal or a cancel changes nothing.
- What you hear or download always comes from sound that gives the readings that are showing. So a
  download is canceled if other readings take their place, even from another tab.
- If the file is moved or changed on disk, whatever its date, nothing is downloaded and the page asks for
  it again, keeping your readings and settings. **Listen** asks once it comes within 3 s of a changed
  part, and plays none of that part. A change that keeps the date, the size, the format, the sound's place
  in the file and every reading's level and peak isn't noticed.

**Coming back.** A reload keeps the readings, marks, peaks and file name, but not the sound. The page
then hums, and asks you to open the file again. If it has the same name and measures the same, it starts
with the threshold that you had, but a renamed file starts with the guess. Nothing leaves your browser.
Pasted readings and made-up conversations have no sound.

## What the words mean

- The **compressor** follows the level in decibels with a lag, and applies the curve's gain for the
  level that it hears. It hears readings and not samples, and yours may follow them differently.
- The **gap** is between the average levels of the loudest and the quietest speaker who can be heard.
- A **word** is an unbroken run of one speaker's readings. Its beginning is **swallowed** if its
  first 60 ms get, on average, at least 4 dB less gain than the curve gives its loudest moment, not
  counting any that's lost to catching a peak. Each reading counts for as much of those 60 ms as it
  covers, going by the readings' times, and a shorter word is averaged over its own length.
- **Swelling hiss** is a pause in which any reading comes out over the noise limit. A level that's
  exactly at a limit is within it.

## The rules

What's proved holds for every recording and every setting. The claims are in site/src/rules, and
they all share these gaps:

- They're about the calculations. That the page gives each one the right readings and settings, and
  then shows, saves, plays and exports its answer, is only tested.
- They take speakers and pauses as they're marked. For a sound file or bare levels the marks are a
  guess, which is only tested, and can be wrong with no warning.
- It isn't proved that a calculation never stops with an error.

The page tests check which levels and samples are sent to be played, and slow/real_sound.py records
what Chromium makes of the samples. Nothing checks how the hum sounds. Swipes are only tested with
emulated touch, and what a screen reader says only by the words that it's given.

### Pasting

- **Proved:** if a paste is accepted, every level that the page recognizes in it, outside a comment,
  becomes one reading, in order, with its own line's speaker and time. There are no other readings.
  Nobody is listed twice, and a level is its own peak. With bare levels, the pauses are exactly the
  readings below the threshold.
- **Proved:** a recording has one time for each reading or none at all, and everyone who speaks is
  on its list of speakers. Each reading has a later time than the one before, and looking a time up
  finds the reading that it falls in.
- **Checked on every paste:** that its times go up from 0, by at most 2 s at a time. No recording can be
  made without that.
- **Only tested:** recognizing and reading the numbers and names in the text. A level that isn't
  recognized can be skipped as a heading, or taken as part of a name (REVIEWS.md has cases).
- **Only tested:** that a good paste is accepted, that a refusal names the right line, and the spacing
  that's worked out from the times.

### The warning about hiss

- **Proved:** a run is found exactly when some speech stays at or below −50 dB for 0.4 s or more, and
  it's the longest such run, and the earliest of those that tie.
- **Only tested:** its average, and that it's shown for guessed marks alone.

### Sound files

- **Proved:** the sound that's found lies inside the file, and is at most an hour long. Readings are
  the shortest that make at most 36,000, and each sample is in the one that its time falls in. The
  pieces in which a file is worked on cover it, with no gap or overlap.
- **Proved:** the recording has the levels and peaks that were measured, and its pauses are exactly
  the readings below the threshold.
- **Proved:** a leveled piece has as many samples as it had, and with a straight curve they're
  unchanged, whatever the timing and the switch. No sample gets more than its own reading's gain.
  Turning that gain from decibels into a multiplier is only tested.
- **Proved:** the step that multiplies the samples treats both channels alike, and rightly counts
  those that it holds at full scale.
- **Only tested:** that a sample gets no less gain than it should, the shape of the glide, and the
  total of held samples that the page reports.
- **Only tested:** which files are accepted and why others aren't, measuring a level and a peak, and
  joining the pieces into a file. Measuring and leveling are compared with plain models, on generated
  sounds of every kind.
- **Only tested:** that a suggestion's samples are within the ceiling and its pauses within the noise
  limit. The check below covers its readings, and the tests measure the leveled sound afresh.
- **Checked on every call:** each part of a file is measured again before it's played or downloaded, and
  has to give the levels and peaks that it gave when it was opened.
- **Only tested:** that those are the readings that are showing, and that a changed header or size is
  noticed. test/changed_file.py changes real files under the built page.

An hour of 24-bit stereo took up to 15 s to open and 33 s to download, with or without catching
its peaks. The browser needs room for the whole leveled file, and the page says so if there isn't any.
That was only tried by hand: a private window had room for two such downloads in a row, and for more a
minute later.

### Typing a limit

- **Proved:** a number within a limit's range sets it to the half decibel at or just below that number,
  so never higher. One outside the range sets it to the nearest end. The other limit doesn't change.

### The compressor

- **Proved:** the output has as many readings as the input. A straight one-to-one curve returns
  every reading unchanged, whatever the timing, and with **Catch peaks** on or off.
- **Proved:** until peaks are caught, each reading gets the curve's gain for the level that the
  compressor hears, and that gain follows the straight lines between the points, to a hundredth of a
  decibel. No reading gets more than the largest gain of any point, and the curve never slopes down.
- **Only tested:** the lag, which decides what level it hears. It's compared with its formula.

### Catch peaks

- **Proved:** with the switch on and a curve that isn't straight, every peak that would be over the
  ceiling comes out exactly at it. Catching never gives a reading more gain, and never changes the gain
  of one whose peak was within the ceiling. With the switch off, it changes no reading.
- **Proved:** the count is of the readings that lost gain, and the loss is the largest of theirs. A
  suggestion leaves nothing to catch, at the limits that it was made for.
- **Only tested:** that no sample of a caught reading is over the ceiling, since that rests on measuring
  its peak and on turning decibels into a multiplier. The tests try generated sounds and curves, and the
  largest 24-bit sample for each peak at every ceiling. slow/real_sound.py checks an hour's download,
  and a few seconds of what Chromium plays. The hum is only checked to be given the caught level, and
  it can go over the ceiling.

### Flags and figures

- **Proved:** every peak over the ceiling, every pause over the noise limit and every swallowed
  beginning is flagged. Each flag is true, covers one whole word or pause, and has the right amount.
  They're in order of time, and none comes twice. A straight curve swallows no beginning.
- **Proved:** a beginning is flagged exactly when its first 60 ms lose 4 dB or more on average, however
  far apart the readings are.
- **Only tested:** that the page judges beginnings by the levels before peaks are caught, and the
  limits by those after.
- **Proved:** each speaker's average is the mean of their readings that aren't silent, to the nearest
  tenth, so a silent reading's own level never enters it, before or after. The pauses' average is the
  mean of them all. The gap is the highest speaker's average less the lowest. The highest peak is
  that of any reading, and the loudest hiss is the highest level in any pause, however they came in.
- **Proved:** at any zoom and width, every kind of flag that's in view is given an icon, and no two
  icons of one kind are given overlapping places.
- **Only tested:** that icons are drawn in those places, that their rows are apart, and that the
  closest zoom has one for every flag.

### Suggestions

For each strength, a search makes up to nine tries, with different timings and cuts to the hiss. A
try gives up if six ever lower curves are all over a limit, so near the lowest noise limit it can
miss one that would fit.

- **Checked on every call:** a suggestion keeps every peak within the ceiling, and every pause
  within the noise limit, silent readings included. It makes the gap narrower than the recording's
  own, or else the gap ends at 1 dB or less, which may be wider than it was. It turns no speaker's
  average down to below −60 dB. The proof is that the check tests exactly these rules, and that a try
  which fails it is never offered.
- **Proved:** if a limit holds a suggestion back, its highest peak or its loudest hiss is within half a
  decibel of that limit. One knock is enough for that, so the voices may be far quieter than they were.
- **Proved:** if no limit holds it back, its curve has a point at the quietest speaker's level, with at
  least the gain that would bring the speakers' average to −20 dB. That's for speakers between −76
  and −4 dB.
- **Proved:** a suggestion's figures are those of its settings, and a strength is left out only if
  none of its tries passes the check.
- **Proved:** the advice is about the firmest suggestion that's held back. Raising the limits that it
  names by half a decibel is possible, and leaves room for that suggestion to be that much louder.
  It isn't proved that the new suggestions are louder, and sometimes they aren't.
- **Proved:** the reading that the advice points out is the loudest in any pause, and the earliest of
  those that tie. In a recording with pauses, one is pointed out in just the two cases of rule 2 above.
  That the noise limit is never blamed in a recording without any is only tested.
- **Only tested:** that any try passes, and that the quiet speaker still rises once the lag is
  counted, with no words swallowed. The tests use the made-up conversations, and generated
  interviews of two speakers who are 6 to 20 dB apart. With a gate on one of the two, they check
  only that there's a suggestion, and its gap. There can be fewer than three suggestions, and if
  there are none the page says so.

## The code

site/src/rules has plain functions and their claims, site/src has the state, and site/src/views has
the panels. In rules/, faithful.stet and promises.stet say what a paste and a suggestion have to be,
apart from the code that they judge.

The page uses Stet's look, data tables, dialog, uploads, range slider, toasts, tooltips, shortcuts,
icons and undo. It leaves out extra/zoomable, which scales a picture in both directions, since the
plot has to zoom in time alone and be redrawn in more detail. Of uploads it uses the button and the
drop zone, but not the list, whose progress and Cancel are those of sending to a server. It leaves out
`sound`, whose audio thread needs https, and plays timed buffers through a port that tests can read.
