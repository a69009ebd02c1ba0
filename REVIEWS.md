# Reviews

## 2027-01-09, at b8aed16

### What was tried

All of it was on the built page in Chromium, apart from a scan of the advice by `stet eval`.

- Forty speech-like WAV files, from 8 to 48 kHz, at both depths, in mono and stereo, with knocks and
  tags, and with random curves and limits. Every level in the downloads, the caught count and the
  loss matched a separate model. Every sample was within the gains of its reading and its
  neighbors, no caught sound was over the ceiling, and a suggestion's sound kept both limits.
- Five pastes of 36,000 readings, some thirty odd ones, damaged headers, and slow/real_sound.py's
  hour of sound. The longest freeze was 2.3 s. A paste that's too large to save says so.
- Undo, Redo and Escape on the controls, dropping files, opening a file twice, replacing it on disk,
  and 1,090 random steps across two tabs, which gave no panic and left both with the same figures.

knock.wav and curve A are those of the ticket "Catch the odd knock at my ceiling". Curve A goes
through (−80, −74), (−6, 0) and (0, 0), with a timing of 10 and 500 ms and a ceiling of −6.

### Bugs, worst first

1. **A file that changes on disk but keeps its date is played and downloaded with the old readings.**
   - **Input:** open knock.wav with curve A and **Catch peaks** on. Make other.wav, a 3 s buzz of
     12,000 in the same format. Run `touch -r knock.wav other.wav && mv other.wav knock.wav`, and
     choose **Download sound** or **Listen**.
   - **Right:** the page asks for the file again, as it does when the date changes. README.md says that
     what you hear or download "always comes from the file whose readings are showing".
   - **Seen:** it plays and downloads the other sound, at 23,943 (−2.7 dB), with 142,862 samples over
     the ceiling. It says only "Downloaded knock-leveled.wav.", and still shows a highest peak of
     "−6.0 dB, within your ceiling". A file that has grown gets through too. Adding a 26-byte title
     before the sound of a 24-bit file and keeping its date, as a tag editor can, gave a garbled
     download: samples that should have been about ±1,674,000 were 124,223 and 6,538.
2. **The hum of a caught reading can be over the ceiling.**
   - **Input:** with curve A and **Catch peaks** on, paste twenty readings of `-8 Ana`, six of
     `-14 pause` and twenty of `-8 Ben`, 50 ms apart. All 40 of speech are caught. Listen to After.
   - **Right:** no sample over −6 dB. The ticket has "No sample of a caught reading is over my ceiling,
     in what I hear or download", and says that the switch works for pasted readings.
   - **Seen:** samples at −4.2 dB. With a guest at −36, pauses at −45, a ceiling of −18 and a curve
     through (−80, −70), (−40, −18) and (0, −10), the hum was 1.1 dB over. The made-up conversations
     stayed under, by as little as 0.1 dB. It's minor, since only the hum does it.
3. **A level that's written with a full-width minus, `－` (U+FF0D), can be dropped with no warning.**
   - **Input:** paste `－20 Ana` and `-22 Ben` on two lines.
   - **Right:** two readings, since README.md says "Any dash is a minus". At the least, a refusal.
   - **Seen:** "1 reading", Ben's. And `-20 －21 Ana` is one reading, by a speaker named "－21 Ana".
     `―` (U+2015) and `﹣` (U+FE63) end up in the name in the same way.
4. **Some names aren't taken as names.**
   - **Input:** paste `-20 Ana DB` and `-30 Ana` on two lines.
   - **Right:** two speakers, 10 dB apart. README.md says that anything but a word for a pause "is a
     speaker's name".
   - **Seen:** one speaker, "Ana at −25.0 dB". Beside a named line, `-20 DB` is refused with "add who's
     speaking", and `-20 1st guest` with "“1st” isn't a number".

### For the owner to decide

README.md names the gap behind each of these, or allows it, but each could hurt.

- **In a gated recording, a soft guest's word endings are taken for hiss.** With only digital silence
  between words, a host at −18 and a guest at −38 whose words fade to −52, the guessed threshold is
  −46. The suggestions then put the voices at −33 to −37 dB, and the advice calls the end of a word "a
  cough or a bump". With the threshold set to −100 by hand, they're at about −21. Two of the forty
  files were guessed this way, and one got no suggestion. Should the guess warn, or look elsewhere?
- **Catch peaks does nothing on a straight curve.** With knock.wav and a ceiling of −12, the knock
  stays 6 dB over, and the page says why. So a host who wants only the knock caught has to bend the
  curve first. This is the open question in README.md.
- **"Raise your ceiling and the voices can be louder" isn't always so.** In "A shy guest", with a noise
  limit of −30, raising the ceiling from −12 to −11.5 makes no suggestion louder, and Gentle 0.1 dB
  quieter. On the made-up conversations, following the advice left Firm no louder in 206 of 1,650
  tries, though never half a decibel quieter.
- **A WAV whose header gives its sound a size of 0 is refused with "It has no samples",** though they're
  all there. A recorder that stops suddenly can leave such a file. Should it be read to its end?
