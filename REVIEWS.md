# Reviews

## 2027-01-09, at b8aed16

### What was tried

All of it was on the built page in Chromium, apart from a scan of the advice by `stet eval`.

- Forty speech-like WAV files, from 8 to 48 kHz, at both depths, in mono and stereo, with knocks and
  tags, and with random curves and limits. Every level in the downloads, the caught count and the
  loss matched a separate model. Every sample was within the gains of its reading and its
  neighbors, no caught sound was over the ceiling, and a suggestion's sound kept both limits.
- Five pastes of 36,000 readings, some thirty odd ones, damaged headers, and slow/real_sound.py's
  hour of sound. The longest freeze was 2.3 s. A paste that's too large to save says so.
- Undo, Redo and Escape on the controls, dropping files, opening a file twice, replacing it on disk,
  and 1,090 random steps across two tabs, which gave no panic and left both with the same figures.

knock.wav and curve A are those of the ticket "Catch the odd knock at my ceiling". Curve A goes
through (−80, −74), (−6, 0) and (0, 0), with a timing of 10 and 500 ms and a ceiling of −6.

### Bugs, worst first

1. **A file that changes on disk but keeps its date is played and downloaded with the old readings.**
   - **Input:** open knock.wav with curve A and **Catch peaks** on. Make other.wav, a 3 s buzz of
     12,000 in the same format. Run `touch -r knock.wav other.wav && mv other.wav knock.wav`, and
     choose **Download sound** or **Listen**.
   - **Right:** the page asks for the file again, as it does when the date changes. README.md says that
     what you hear or download "always comes from the file whose readings are showing".
   - **Seen:** it plays and downloads the other sound, at 23,943 (−2.7 dB), with 142,862 samples over
     the ceiling. It says only "Downloaded knock-leveled.wav.", and still shows a highest peak of
     "−6.0 dB, within your ceiling". A file that has grown gets through too. Adding a 26-byte title
     before the sound of a 24-bit file and keeping its date, as a tag editor can, gave a garbled
     download: samples that should have been about ±1,674,000 were 124,223 and 6,538.
2. **The hum of a caught reading can be over the ceiling.**
   - **Input:** with curve A and **Catch peaks** on, paste twenty readings of `-8 Ana`, six of
     `-14 pause` and twenty of `-8 Ben`, 50 ms apart. All 40 of speech are caught. Listen to After.
   - **Right:** no sample over −6 dB. The ticket has "No sample of a caught reading is over my ceiling,
     in what I hear or download", and says that the switch works for pasted readings.
   - **Seen:** samples at −4.2 dB. With a guest at −36, pauses at −45, a ceiling of −18 and a curve
     through (−80, −70), (−40, −18) and (0, −10), the hum was 1.1 dB over. The made-up conversations
     stayed under, by as little as 0.1 dB. It's minor, since only the hum does it.
3. **A level that's written with a full-width minus, `－` (U+FF0D), can be dropped with no warning.**
   - **Input:** paste `－20 Ana` and `-22 Ben` on two lines.
   - **Right:** two readings, since README.md says "Any dash is a minus". At the least, a refusal.
   - **Seen:** "1 reading", Ben's. And `-20 －21 Ana` is one reading, by a speaker named "－21 Ana".
     `―` (U+2015) and `﹣` (U+FE63) end up in the name in the same way.
4. **Some names aren't taken as names.**
   - **Input:** paste `-20 Ana DB` and `-30 Ana` on two lines.
   - **Right:** two speakers, 10 dB apart. README.md says that anything but a word for a pause "is a
     speaker's name".
   - **Seen:** one speaker, "Ana at −25.0 dB". Beside a named line, `-20 DB` is refused with "add who's
     speaking", and `-20 1st guest` with "“1st” isn't a number".

### For the owner to decide

README.md names the gap behind each of these, or allows it, but each could hurt.

- **In a gated recording, a soft guest's word endings are taken for hiss.** With only digital silence
  between words, a host at −18 and a guest at −38 whose words fade to −52, the guessed threshold is
  −46. The suggestions then put the voices at −33 to −37 dB, and the advice calls the end of a word "a
  cough or a bump". With the threshold set to −100 by hand, they're at about −21. Two of the forty
  files were guessed this way, and one got no suggestion. Should the guess warn, or look elsewhere?
- **Catch peaks does nothing on a straight curve.** With knock.wav and a ceiling of −12, the knock
  stays 6 dB over, and the page says why. So a host who wants only the knock caught has to bend the
  curve first. This is the open question in README.md.
- **"Raise your ceiling and the voices can be louder" isn't always so.** In "A shy guest", with a noise
  limit of −30, raising the ceiling from −12 to −11.5 makes no suggestion louder, and Gentle 0.1 dB
  quieter. On the made-up conversations, following the advice left Firm no louder in 206 of 1,650
  tries, though never half a decibel quieter.
- **A WAV whose header gives its sound a size of 0 is refused with "It has no samples",** though they're
  all there. A recorder that stops suddenly can leave such a file. Should it be read to its end?

## 2027-01-09, at 6baf044

The program is the same as in the review above, so its bugs are still open. This one looks elsewhere.

### What was tried

All of it was on the built page in Chromium, where touch was emulated. These held:

- Dragging by mouse, by one finger and by two, also straight after typing in a field, and pressing
  Escape over and over in the paste dialog. No icons overlapped at widths from 320 to 2,400 pixels,
  and a table of 36,000 flags scrolled to its last row.
- 250 generated pastes, with 2 to 12 speakers and various limits. Each got three suggestions, and by a
  separate model all 750 kept both limits, narrowed the gap as promised and showed the right gap.
- Zooming while listening, at four rates, a file of one sample, and pressing Listen and Stop or
  changing recordings quickly. Canceling a download six times and then changing the curve during the
  next still gave the right file.

Some forty more odd pastes and text files, and sounds with two kinds of background noise, gave much of
what's below. Nobody listened by ear, and no real phone, spreadsheet or other browser was tried.

A buzz of 823 is samples that go +823, −823 and so on. talk.wav is mono, 16-bit and 48 kHz, with a buzz
of 3,277 for 1 s, of 26 for 0.5 s, of 823 for 1 s and of 26 for 0.5 s. The limits are −6 and −50 unless
others are given.

### Bugs, worst first

All three are small.

1. **A beginning can be flagged as swallowed when it isn't, if the readings don't divide 60 ms.**
   - **Input:** paste `-2 Ana` and `-36 -36 Ben` on two lines, 40 ms apart. Use a curve through
     (−80, −70), (−40, −30) and (0, −30), reacting in 10 ms and letting go in 20.
   - **Right:** no flag. README.md goes by the average loss over a word's first 60 ms, which has to be
     4 dB or more. By the downloaded levels Ben loses 4.60 dB for 40 ms and 0.62 dB for the next 20,
     which is 3.3 dB on average.
   - **Seen:** "A word from Ben begins 4.6 dB too quietly". At 33 ms, or 30 readings a second, it says
     6.5 dB, where the first 60 ms lose 4.2.
2. **A text file that isn't in UTF-8 is said not to be a text file.**
   - **Input:** in **Paste readings**, open a CSV of `0.0,-20,José` and `0.1,-30,Ben` that's saved as
     Windows-1252, as Excel's plain CSV is on Windows. Or open `-20 Ana` and `-30 Ben` saved as UTF-16.
   - **Right:** two readings, or a refusal that's true and says how to save the file.
   - **Seen:** "That isn't a text file. For a WAV file, close this and choose “Open sound”."
3. **A file that has been renamed loses its threshold.**
   - **Input:** open a sound whose threshold is guessed as −56.5, set it to −45, accept it and reload.
     Then open the same bytes under another name.
   - **Right:** −45. README.md says "If it measures the same, it starts with the threshold that you had."
   - **Seen:** −56.5. Under its old name it starts at −45.

### For the owner to decide

README.md names the gap behind the first two, and doesn't rule out the others. The first matters most.

- **With two kinds of background noise, the louder is taken for speech, and a suggestion then lifts it
  over the noise limit with no flag.** Put half a second of dithered silence before talk.wav, such as
  the samples 1, −1 and six zeros over and over, which is −96 dB. Editors often leave that on export.
  The threshold is guessed as −90.5, and the two speakers become one "Voice at −38.0 dB". Firm's
  download has the real pauses at −48 dB, while the page says "Loudest hiss −87.3 dB, within your
  noise limit". With plain zeros there, all is right. In a 53 s interview with hiss at −58, 3 s of
  dither let the pauses out at −39. A host's room at −68 and a guest's at −56 also gave one voice, and
  pauses at −47.6. Setting the threshold by hand is the way out, but nothing says that it's needed.
- **Suggestions can leave the voices far quieter than the limits require.** Paste ten of `-18 Ana`,
  five of `-42 pause`, ten of `-30 Ben` and five of `-42 pause`, 100 ms apart, with a noise limit of
  −60. The suggestions put the voices at −36.5 to −38.8 dB, and the advice blames the noise limit. Yet
  a curve through (−80, −80), (−40, −80), (−32, −20) and (0, −16), at 1 and 20 ms, puts them at −19,
  with a gap of 1.5 dB and no flags. By the model, such a curve kept the limits and was over 10 dB
  louder in at least 48 of the 250 pastes. It's a hard gate, though, and may sound worse. Should one be
  offered, or the advice mention it?
- **On a phone, scrolling from the plot often moves a limit instead.** At 390 pixels wide, a swipe that
  starts within about 15 pixels of either line drags it. Of 26 upward swipes spread over the plot's
  height, 12 set the ceiling to 0 or the noise limit to −30, and saved it. Undo brings it back. And a
  tap on the plot shows no figures, though a sideways slide does.
- **A typed limit is rounded to half a decibel, even upward.** A ceiling of −0.1 becomes 0, and −6.2
  becomes −6. The field shows that, but README.md doesn't say so. With −0.1 typed and **Catch peaks**
  on, a knock was downloaded at 32,765, where −0.1 dB is 32,392. Should a limit only round down?
- **The paste dialog drops work without asking, in two ways.** A file that's dropped on the text
  replaces what was typed, and the browser's Undo doesn't bring it back, though Escape asks first. And
  any edit, even a blank line, puts a threshold that was set by hand back to the guess. With
  `-60 -20 -22 -60 -50 -60 -36 -38`, it goes from −45 to −54.
- **The downloaded levels have no byte-order mark.** `stet doc csv.Writer.for_people` says that Excel
  then shows a name such as José wrongly.
