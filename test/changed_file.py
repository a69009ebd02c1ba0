#!/usr/bin/env python3
"""Changes an open sound on disk and keeps its date, which the browser then doesn't notice."""
import json, os, random, struct, time
from chromium import open_page, wait_until

CURVE_A = [{"input": -8000, "output": -7400}, {"input": -600, "output": 0}, {"input": 0, "output": 0}]
SETUP = {"settings": {"curve": {"points": CURVE_A}, "timing": {"attack": 10, "release": 500}},
         "limits": {"ceiling": -600, "noise": -5000}, "catches_peaks": True}

# This keeps each stretch of a file's sound that the browser is given to play. Only the hum loops.
WATCH = """
window.played = [];
const start = AudioBufferSourceNode.prototype.start;
AudioBufferSourceNode.prototype.start = function (...times) {
  let largest = 0, digest = 0;
  for (let channel = 0; channel < this.buffer.numberOfChannels; channel++)
    for (const sample of this.buffer.getChannelData(channel)) {
      largest = Math.max(largest, Math.abs(sample));
      digest = (31 * digest + sample * 2 ** 23) | 0;
    }
  if (!this.loop) played.push({ largest, digest });
  start.apply(this, times);
};
"""


def buzz(height, count):
    return [height, -height] * (count // 2)


def block(name, body):
    return name + struct.pack("<I", len(body)) + body + bytes(len(body) % 2)


def wav(samples, rate=48_000, channels=1, width=2, title=b""):
    form = struct.pack("<HHIIHH", 1, channels, rate, rate * channels * width, channels * width, 8 * width)
    sound = b"".join(sample.to_bytes(width, "little", signed=True) for sample in samples)
    return block(b"RIFF", b"WAVE" + block(b"fmt ", form) + title + block(b"data", sound))


class Trial:
    """A sound that's open on the page, with a new name so that nothing is left from the last."""
    count = 0

    def __init__(self, page, contents):
        Trial.count += 1
        self.page = page
        self.name = f"sound-{Trial.count}"
        self.path = f"{page.folder}/{self.name}.wav"
        self.leveled = f"{page.folder}/{self.name}-leveled.wav"
        with open(self.path, "wb") as file:
            file.write(contents)
        page.use(self.path, "readings, lasting")
        wait_until(lambda: not page.run("!!document.querySelector('dialog, #reopen')"), "the sound")
        self.saved = page.run("({...localStorage})")

    def replace(self, contents):
        with open(f"{self.page.folder}/other.wav", "wb") as file:
            file.write(contents)
        was = os.stat(self.path)
        os.utime(file.name, ns=(was.st_atime_ns, was.st_mtime_ns))
        os.replace(file.name, self.path)

    def is_asked_for(self):
        return f"Open {self.name}.wav again" in self.page.run("document.body.innerText")

    def download(self):
        """Returns the leveled file, or None if the page asks for the sound again."""
        self.page.click("Download sound")
        wait_until(lambda: self.is_asked_for() or os.path.exists(self.leveled), "the download")
        assert self.page.run("({...localStorage})") == self.saved
        if self.is_asked_for():
            return None
        with open(self.leveled, "rb") as file:
            contents = file.read()
        os.remove(self.leveled)
        return contents

    def listen(self, side):
        """Returns what's played first, or None if the page asks for the sound again."""
        self.page.run("played = []")
        self.page.click(side)
        self.page.click("Listen")
        wait_until(lambda: self.is_asked_for() or self.page.run("played.length"), "the sound")
        self.page.click("Stop")
        assert self.page.run("({...localStorage})") == self.saved
        return self.page.run("played[0]")


def zoom(page, start, end):
    for thumb, reading in [(1, end), (0, start)]:
        page.run(f"thumb = document.querySelectorAll('.zoom input')[{thumb}]; thumb.value = {reading};"
                 "thumb.dispatchEvent(new Event('input', { bubbles: true }))")


def check_the_knock(page):
    knock = buzz(3277, 48_000) + buzz(26, 24_000) + buzz(823, 48_000) + buzz(26, 24_000)
    knock[96_000] = 16_384
    trial = Trial(page, wav(knock))
    assert struct.unpack_from("<h", trial.download(), 44 + 2 * 96_000) == (16_421,)
    assert [32_768 * trial.listen(side)["largest"] for side in ["Before", "After"]] == [16_384, 16_421]

    for other in [buzz(12_000, 144_000), knock[:120_000] + buzz(12_000, 24_000)]:
        trial = Trial(page, wav(knock))
        trial.replace(wav(other))
        assert trial.download() is None, "another sound was downloaded"
        for side in ["Before", "After"]:
            trial = Trial(page, wav(knock))
            trial.replace(wav(other))
            assert trial.listen(side) is None, "another sound was played"

    deep = [256 * sample for sample in knock]
    trial = Trial(page, wav(deep, width=3))
    trial.replace(wav(deep, width=3, title=block(b"LIST", b"INFO" + block(b"INAM", b"Knock\0"))))
    assert trial.download() is None, "a garbled sound was downloaded"


def check_a_change_while_listening(page):
    trial = Trial(page, wav(buzz(823, 80_000), rate=8000))
    page.run("played = []")
    page.click("Before")
    page.click("Listen")
    wait_until(lambda: page.run("played.length > 1"), "the sound")
    trial.replace(wav(buzz(12_000, 80_000), rate=8000))
    wait_until(lambda: trial.is_asked_for() or page.run("played.length > 10"), "the next stretch")
    page.click("Stop")
    assert trial.is_asked_for() and {32_768 * it["largest"] for it in page.run("played")} == {823}


def changes_to(samples, form, at):
    """Each is a file as it was and as it is, which give different readings."""
    def edited(new_samples):
        return wav([new_samples.get(i, it) for i, it in enumerate(samples)], **form)

    whole, frame, top = edited({}), form["channels"] * form["width"], max(map(abs, samples))
    spiked = edited({at: 4 * top})
    softer = {i: samples[i] // 2 for i in range(max(0, at - 200), min(len(samples), at + 200))}
    return {
        "a spike is added": (whole, spiked),
        "a spike is taken out": (spiked, whole),
        "only a peak changes": (edited({at: 4 * top, at ^ 1: 3 * top}), edited({at: 5 * top, at ^ 1: 0})),
        "only levels change": (spiked, edited({**softer, at: 4 * top})),
        "the sound grows": (whole, wav(samples + samples[:1000], **form)),
        "a file that ended early is finished": (whole[:-500 * frame], whole),
        "the file is cut short": (whole, whole[:-500 * frame]),
        "the header gives less sound": (whole, whole[:40] + struct.pack("<I", 500 * frame) + whole[44:]),
        "the header gives another rate": (whole, wav(samples, **{**form, "rate": 9000})),
        "the header is spoiled": (whole, b"JUNK" + whole[4:]),
    }


def check_any_change(page, rng, form, place):
    """Nothing is downloaded, and what's played is just what was played before, or nothing."""
    frames, height = 2 * rng.randrange(3 * form["rate"], 4 * form["rate"]), 1 << (8 * form["width"] - 5)
    samples = [rng.randint(-height, height) for _ in range(frames * form["channels"])]
    at = round(place * (len(samples) - 1))
    for title, (original, changed) in changes_to(samples, form, at).items():
        trial = Trial(page, original)
        leveled = trial.download()
        trial.replace(original)
        assert leveled and trial.download() == leveled, "the same sound is refused"
        trial.replace(changed)
        assert trial.download() is None, f"it's downloaded after {title}"

        # The view begins or ends with the reading that `at` is in.
        trial, side = Trial(page, original), rng.choice(["Before", "After"])
        start = max(0, at // form["channels"] * 50 // form["rate"] - rng.choice([0, 19]))
        zoom(page, start, start + 20)
        heard = trial.listen(side)
        trial.replace(changed)
        assert heard and trial.listen(side) in [heard, None], f"other sound is played after {title}"


def main():
    with open_page(WATCH + f"localStorage.setup = {json.dumps(json.dumps(SETUP))}") as page:
        rng = random.Random(1)
        check_any_change(page, rng, {"rate": 8000, "channels": 1, "width": 2}, place=0)
        check_any_change(page, rng, {"rate": 11_025, "channels": 2, "width": 3}, place=rng.random())
        check_any_change(page, rng, {"rate": 11_025, "channels": 1, "width": 2}, place=1)
        check_a_change_while_listening(page)
        check_the_knock(page)

        # No refused download was only slow to arrive.
        time.sleep(0.5)
        assert not [name for name in os.listdir(page.folder) if "leveled" in name]


main()
