# Voice Leveling Curve

This page helps a podcast host find compressor settings that even out the voices in an episode. You
bend a curve from incoming to outgoing loudness, and see quiet speakers rise, shouts soften and hiss
creep up between words. Then you hear the episode leveled, and download it.

It's written in Stet, whose pages are experimental, and has only been tried in Chromium. To start
it, run this and open http://127.0.0.1:8080.

    stet run --watch

## How to level an episode

1. Choose **Open sound**, or drop a WAV file anywhere on the page. The page measures it as a list of
   *readings*, each of which is the level of a short moment. If you have no sound, you can choose
   **Paste readings** or pick a made-up conversation.
2. Check the voices and pauses that the page has guessed. Readings below the *threshold* count as
   pauses, so change it if they look wrong. Then choose **Use readings**.
3. Drag or type your *ceiling*, which no peak should pass, and your *noise limit*, which no pause should.
4. Try a suggestion. If the advice under them gives a time, choose it to zoom in on that noise.
5. Drag the curve's points, or drag the line itself to add one. The arrow keys move a point, and
   Delete removes it. Escape abandons any drag of a handle or a limit, and Ctrl+Z undoes a change.
6. Set how quickly the compressor reacts and lets go. Turn on **Catch peaks** if the odd knock goes
   over the ceiling.
7. Click a flag to zoom in on what went wrong. For a reading's figures, point at the plot, slide a
   finger along it, or Tab to it and use the arrow keys, with Shift for longer steps.
8. Choose **Listen**, and switch between Before and After.
9. Choose **Download sound**. You can also download the levels, or copy the settings.

## An example

This begins from the settings of a first visit, which a private window will give you. Choose **Paste
readings**, and paste these lines.

    -18 -16 -20 -18 Maya
    -62 -62 -62 -62 pause
    -32 -30 -34 -32 Theo
    -62 -62 -62 -62 pause

Set **Milliseconds between readings** to 100. The dialog finds 16 readings, with Maya at −18.0 dB,
Theo at −32.0 dB and the pauses at −62.0 dB. Choose **Use readings**, and then the **Balanced** suggestion.

| | After **Use readings** | After **Balanced** |
|-|-|-|
| Gap between speakers, which was 14.0 dB | 6.2 dB | 3.7 dB |
| Highest peak | −16.0 dB | −16.3 dB |
| Loudest hiss | −47.0 dB | −51.6 dB |
| Swallowed beginnings | 0 | 0 |

The first curve brings the voices closer, but it lifts both pauses over the noise limit of −50 dB, so
they're flagged. Balanced brings the voices closer still, and leaves no flags.

## The rules

### What must always hold

1. **The output has as many readings as the input.**
2. **A straight one-to-one curve changes no reading and no sample,** whatever the other settings.
   A reading comes back as it was read, which is to 0.01 dB and no lower than −120. So a pasted
   −23.456 comes back as −23.46, and −144 as −120.
3. **A suggestion keeps every peak within your ceiling, and every pause within your noise limit.** A
   level that's exactly at a limit is within it. A sound's levels may have been rounded down, so its
   pauses are kept 0.01 dB under the noise limit.
4. **A suggestion narrows the gap between speakers, and mutes nobody.** It may widen a gap as far as
   1 dB, since nobody hears that. It turns no speaker's average down to below −60 dB.
5. **Catching a peak takes just enough of its reading's gain to put it exactly at the ceiling.** No
   other reading's gain changes.
6. **No sample gets more gain than its own reading.**
7. **What you hear or download of a file comes from sound that gives the readings that are showing.**
8. **Nothing leaves your browser.** The page has no server.

### The compressor and the figures

- The compressor follows the level in decibels with a lag, and applies the curve's gain for the level
  that it hears. It hears readings and not samples, so your own may follow them differently.
- The gap is between the average levels of the loudest and the quietest speaker who can be heard.
  The loudest hiss is the highest level that comes out in any pause.
- A speaker's reading is *silent* if it comes in below −80 dB, and not if it's exactly −80. It then
  counts in none of their averages, before or after, and so not in the gap or in a suggestion's aim.
  It still counts everywhere else, as such levels do in the pauses' average and in the guess. A
  speaker with no other readings is listed as "silent", and if every speaker is, nothing is suggested.
- Whatever is held against the ceiling goes by each reading's peak plus its gain, and the plot draws
  those peaks. All else goes by levels. Without a sound file, a level is its own peak.

### Limits and flags

- The ceiling runs from −24 to 0 dB, and the noise limit from −78 to −30. A typed limit goes to the
  lower half decibel, or to the nearest end of its range, and a dragged one to the nearest half decibel.
- A mouse drags a limit by its line or its label, and a finger by its label alone. An up or down
  swipe that starts on the plot scrolls the page, even on a line.
- A word or a pause is flagged if it has a peak over the ceiling. A pause is flagged as *swelling
  hiss* if any of its readings comes out over the noise limit.
- A word is an unbroken run of one speaker's readings. Its beginning is *swallowed* if its first 60 ms
  get, on average, at least 4 dB less gain than the curve gives its loudest moment. Each reading
  counts for as much of that time as it covers, and a shorter word is averaged over its own length.
- Each kind of flag has its own row of icons over the plot. A crowded row shows fewer, but the
  closest zoom shows every one, and the Flags table always lists them all.

### Suggestions and advice

- There are up to three suggestions, and if there are none the page says so. The search makes up to
  nine tries for each, and a try gives up after six ever lower curves. So near the lowest noise
  limit, it can miss one that would fit.
- Rule 3 covers a cough or a knock too, so one of those can hold the voices far down. When the advice
  blames the noise limit, it gives the time and incoming level of the loudest reading in any pause, the
  earliest if several tie. It does the same when nothing is suggested for speakers who can be heard,
  and that reading comes in over the limit.
- A cough in a file can't be marked as speech, so the advice says to cut it out, or to open the file
  again with a lower threshold.

### Catch peaks

- While it's on, any reading whose peak would be over the ceiling is caught, whether it's from a
  file, a paste or a made-up conversation. The compressor still hears what it did before.
- Because of rule 2, a straight curve catches nothing. The peak is flagged, and the page says why.
  Any bend lets it work, even half a decibel at the curve's far left.
- The plot, the figures, the flags, Listen's After and both downloads show the result. Only swallowed
  beginnings are judged as if nothing were caught.
- The page says how many readings were caught, and the most that any lost, to 0.1 dB. A smaller loss
  is given as 0.1 dB, as it is in a flag.
- The switch changes no suggestion or advice, and choosing a suggestion leaves it as it is.
- It starts off, also with settings that were saved before it existed. While it's on, **Copy settings**
  ends with a line such as `Catch peaks at -6.0 dB`.

### Opening a sound

- The file has to be a WAV that's 16-bit or 24-bit, mono or stereo, 8 to 48 kHz, and up to an hour
  long. One that ends early is read as far as its last whole sample on every channel, and the hour is
  of what's there. Anything else is refused, as is a header that gives the sound a size of 0.
- Readings are 20, 50 or 100 ms long, the shortest that makes at most 36,000, and each sample belongs
  to the one that its time falls in. The last may be short, though the plot, the length that's shown, a
  word's beginning and the warning about hiss count it as whole.
- A reading's level is the root mean square of its samples over both channels, to the nearest 0.01 dB.
  Its peak is its largest sample of either sign, rounded up to 0.01 dB. Full scale is 0 dB.
- Opening and downloading show their progress and can be canceled. A refusal or a cancel changes nothing.

### Pasting readings

- A line has levels in dBFS, or a time in seconds and one level, and then who's speaking or `pause`.
  The page takes up to 36,000 readings and 12 speakers.
- `pauses`, `silence`, `noise` and `hiss` mean a pause too, and other words are a name, in any case. A
  name can't begin with a digit, a sign or a point, or have a negative number in it. Commas, semicolons,
  double quotes and the words `dB` and `dBFS` are dropped from it, so `Ana DB` is Ana.
- A comma between two whole numbers is a decimal point if the second has no sign and no other comma
  adjoins them, so `-20,0` is one level.
- A minus can be any of `-` `−` `–` `—` `‐` `‑` `‒`. **A level with another dash may be refused, or
  lost with no warning.** With the full-width `－`, a first line of `－20 Ana` is skipped as a heading,
  and `-20 －21 Ana` is one reading by a speaker named "－21 Ana".
- A reading's time is the one that was pasted, less the first reading's, kept to a microsecond. The page
  cuts it to a hundredth of a second, and the download rounds it to a thousandth. The recording lasts
  until its last time, plus the average space between two readings.
- Times have to be 0.001 to 1 s apart on average, but only roughly even. The compressor treats them as
  even, and the plot draws every reading equally wide. The time axis, the zoom, **Listen**, a word's
  beginning and the warning about hiss follow the times. A screen reader gives the zoom's ends as times.
- The dialog also opens a UTF-8 text file of up to 4 MB, which replaces the text without asking. One in
  UTF-16, or in Windows-1252 with accents, is refused as not being text.
- The dialog asks before Escape or a reload discards new text. Any change to the text puts the
  threshold back to the guess.

### Guessing who's speaking

- For a sound file, or for bare levels with no names, the page guesses the threshold and splits the
  speech into a louder and a quieter voice. It takes the quietest twentieth for hiss, so with fewer
  pauses than that it may take a soft speaker for one. It looks past digital silence for hiss at −50 dB
  or below.
- The dialog then warns you if an unbroken run of speech stays at or below −50 dB for 0.4 s or more.
  That may be hiss, which your noise limit won't cover unless you raise the threshold. The warning
  follows the threshold as you type it, and you can still accept.
- It gives the start and the average level of the longest such run, the earliest if several tie. A run
  may go on from one voice to the other, and both it and its average include any silent readings.
- **The guess can be wrong with no warning,** as when the hiss is over −50 dB or its pauses are
  shorter, or when soft speech is taken for a pause. You then have to set the threshold by hand.

### Listening and downloading

- **Listen** loops over what's in view. Before is the original, and After is what you'd download. It
  follows the curve, the timing and **Catch peaks** without starting over.
- Pasted readings and made-up conversations have no sound, so **Listen** hums their levels, as it does
  for a file that has to be opened again. The hum is only a sketch, and may pass the ceiling even when
  its readings are within it.
- Each sample gets its reading's gain, the same on both channels. Between two readings the gain glides
  over 5 ms, inside whichever has more. A leveled sample is rounded toward zero. One that would pass
  full scale is held there, and after a download the page says how many were.
- **Download sound** saves ep12.wav as ep12-leveled.wav, with the settings as they were when you asked.
  It has the same rate, bit depth, channels and number of samples, but none of the file's notes or tags.
  The browser needs room for all of it, and the page says so if there isn't any.
- A download is canceled if other readings take its place, even from another tab.
- If the file is moved or changed on disk, whatever its date, nothing is downloaded and the page asks for
  it again, keeping your readings and settings. **Listen** asks once it comes within 3 s of a changed
  part, and plays none of that part. A change isn't noticed if it keeps the date, the size, the format,
  the sound's place in the file and every reading's level and peak.

### What the page keeps

- Your settings are the curve, the timing, the limits and **Catch peaks**. Undo covers them, and a
  reload keeps them.
- The page keeps one set of your readings. A new paste or file replaces it and changes no setting, and
  Undo doesn't bring back the earlier one.
- A reload keeps a file's name and its readings, with their peaks and who's speaking, but not its
  sound. So the page asks you to open the file again. One that has the same name and measures the same
  starts with the threshold that you had, and any other starts with the guess.

## How sure the rules are

### What is proved

These hold for every recording and every setting, but they're about the calculations alone. They take
speakers and pauses as they're marked, and don't say that a calculation never stops with an error.

- Rules 1, 2 and 5 are proved. Just those readings are caught that the rules say, their number and
  their largest loss are right, and a suggestion leaves nothing to catch at its own limits.
- Rule 6 is proved, apart from turning decibels into a multiplier. A leveled piece of sound keeps its
  number of samples, and the step that multiplies them treats both channels alike and rightly counts
  those that it holds at full scale.
- Until peaks are caught, a reading's gain follows the straight lines between the curve's points, to
  0.01 dB, and is never more than the largest of any point. The curve never slopes down.
- In a paste that's accepted, every level that's recognized outside a comment becomes one reading, in
  order, with its own line's speaker and time, and there are no others. Everyone who speaks is listed,
  and only once. Guessed pauses are exactly the readings below the threshold.
- A recording has a time for each reading or for none. Its times go up, and looking one up finds the
  reading that it falls in.
- The sound that's found lies inside its file, lasts at most an hour, and is divided into readings as
  the rules say. The pieces in which it's worked on have no gap or overlap, and the recording has the
  levels and peaks that were measured.
- The warning about hiss finds a run exactly when there is one, and picks the right one.
- A typed limit goes where the rules say, and the other limit doesn't change.
- Everything that should be flagged is. Each flag is true, covers one whole word or pause, and has the
  right amount. They're in order of time, none comes twice, and a straight curve swallows no beginning.
- At any zoom and width, each kind of flag that's in view is given an icon, and no two of one kind are
  given overlapping places.
- Each average is the mean of the readings that count for it, to the nearest tenth. The gap, the
  highest peak and the loudest hiss are right, and so are a suggestion's figures.
- If a limit holds a suggestion back, its highest peak or loudest hiss is within half a decibel of that
  limit. Otherwise, for speakers between −76 and −4 dB, its curve has a point at the quietest one's level,
  with at least the gain that would bring their average to −20 dB. A suggestion is left out only if none
  of its tries keeps rules 3 and 4.
- The advice is about the firmest suggestion that's held back. The limits that it names can be raised
  by half a decibel, which leaves room for that suggestion to be that much louder. The new suggestions
  aren't always louder, though. In a recording with pauses, the advice points out the right reading,
  in just the two cases that the rules give.

### What is checked as the page runs

- Every suggestion's readings are checked against rules 3 and 4. It's proved that the check tests
  exactly those rules, and that a suggestion which fails it is never offered.
- For rule 7, each part of a file is measured again before it's played or downloaded, and has to give
  the levels and peaks that it gave when it was opened.
- A paste's times are checked to go up from 0, by at most 2 s at a time.

### What is only tested

- Tests check that the page gives each calculation the right readings and settings, and then shows,
  saves, plays and exports its answer. That includes judging beginnings before peaks are caught, drawing
  the icons in their places and rows, and showing the warning about hiss for guesses alone.
- They cover recognizing the numbers and names in a paste, accepting a good one, naming the right line
  of a bad one, and the spacing that's worked out from its times. They also cover the guess, and the
  average in the warning.
- They cover which files are accepted and why others aren't, that the sound which is used is that of the
  readings showing, and that a changed header or size is noticed. test/changed_file.py changes real
  files under the built page.
- The compressor's lag is compared with its formula, and measuring and leveling with plain models, on
  generated sounds. Tests also cover the glide, that no sample gets too little gain, the joining of the
  pieces and the total of held samples.
- Rules 3 and 5 are only tested for the samples themselves, by measuring leveled sounds afresh. For
  rule 5, the tests also try the largest 24-bit sample for each peak at every ceiling.
- Tests check that a suggestion is found at all, and that it raises the quiet speaker without swallowing
  words. They use the made-up conversations, and generated pairs of speakers 6 to 20 dB apart. With a
  gate on one of the two, they check only that there's a suggestion, and its gap. They also check that
  the noise limit is never blamed in a recording with no pauses.
- slow/real_sound.py records a few seconds of what Chromium plays, and takes an hour of 24-bit stereo
  through the page. That took up to 19 s to open and 33 s to download.

The hum is only tested for the levels that it's given, swipes only with emulated touch, and a screen
reader only by the words that it's given. Running out of room was only tried by hand, when a private
window had room for two downloads of that hour in a row, and for more a minute later.

## Working on the code

    stet test --scripts                 # runs the tests
    stet prove                          # proves the claims
    stet build && slow/real_sound.py    # tries real playing, and an hour of sound
    stet release                        # writes the site to site/dist

The state is in site/src, the panels are in views/, and the plain functions and their claims are in
rules/. There, faithful.stet and promises.stet say what a paste and a suggestion have to be, apart from
the code that they judge. The sounds, steps and ways of reading the page that tests share are in helpers/.

The page uses Stet's look, data tables, dialog, uploads, range slider, toasts, tooltips, shortcuts,
icons and undo. It leaves out extra/zoomable, which scales a picture in both directions, since the
plot has to zoom in time alone and be redrawn in more detail. Of uploads it uses the button and the
drop zone, but not the list, whose progress and Cancel are those of sending to a server. It leaves out
`sound`, whose audio thread needs https, and plays timed buffers through a port that tests can read.
