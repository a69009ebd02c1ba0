#!/usr/bin/env python3
"""Changes an open sound on disk and keeps its date, which the browser then doesn't notice."""
import json, os, struct, time
from chromium import open_page, wait_until

CURVE_A = [{"input": -8000, "output": -7400}, {"input": -600, "output": 0}, {"input": 0, "output": 0}]
SETUP = {"settings": {"curve": {"points": CURVE_A}, "timing": {"attack": 10, "release": 500}},
         "limits": {"ceiling": -600, "noise": -5000}, "catches_peaks": True}

# This notes the largest sample that the browser is given to play, as a share of full scale.
WATCH = """
window.loudest = 0;
const start = AudioBufferSourceNode.prototype.start;
AudioBufferSourceNode.prototype.start = function (...times) {
  for (let channel = 0; !this.loop && channel < this.buffer.numberOfChannels; channel++)
    for (const it of this.buffer.getChannelData(channel)) loudest = Math.max(loudest, Math.abs(it));
  start.apply(this, times);
};
"""


def buzz(height, count):
    return [height, -height] * (count // 2)


def block(name, body):
    return name + struct.pack("<I", len(body)) + body + bytes(len(body) % 2)


def wav(samples, rate=48_000, channels=1, width=2, title=b""):
    form = struct.pack("<HHIIHH", 1, channels, rate, rate * channels * width, channels * width, 8 * width)
    sound = b"".join(sample.to_bytes(width, "little", signed=True) for sample in samples)
    return block(b"RIFF", b"WAVE" + block(b"fmt ", form) + title + block(b"data", sound))


class Trial:
    """A sound that's open on the page, with a new name so that nothing is left from the last."""
    count = 0

    def __init__(self, contents):
        Trial.count += 1
        self.name = f"sound-{Trial.count}"
        self.path = f"{folder}/{self.name}.wav"
        self.leveled = f"{folder}/{self.name}-leveled.wav"
        with open(self.path, "wb") as file:
            file.write(contents)
        page.use(self.path, "readings, lasting")
        wait_until(lambda: not page.run("!!document.querySelector('dialog, #reopen')"), "the sound")
        self.saved = page.run("({...localStorage})")

    def replace(self, contents):
        with open(f"{folder}/other.wav", "wb") as file:
            file.write(contents)
        was = os.stat(self.path)
        os.utime(file.name, ns=(was.st_atime_ns, was.st_mtime_ns))
        os.replace(file.name, self.path)

    def is_asked_for(self):
        return f"Open {self.name}.wav again" in page.run("document.body.innerText")

    def download(self):
        """Returns the leveled file, or None if the page asks for the sound again."""
        page.click("Download sound")
        wait_until(lambda: self.is_asked_for() or os.path.exists(self.leveled), "the download")
        assert page.run("({...localStorage})") == self.saved
        if self.is_asked_for():
            return None
        with open(self.leveled, "rb") as file:
            contents = file.read()
        os.remove(self.leveled)
        return contents

    def listen(self, side):
        """Returns the largest sample of what's played first, or 0 if the page asks for the sound."""
        page.run("loudest = 0")
        page.click(side)
        page.click("Listen")
        wait_until(lambda: self.is_asked_for() or page.run("loudest"), "the sound")
        page.click("Stop")
        assert page.run("({...localStorage})") == self.saved
        return page.run("loudest")


def check_the_knock():
    knock = buzz(3277, 48_000) + buzz(26, 24_000) + buzz(823, 48_000) + buzz(26, 24_000)
    knock[96_000] = 16_384
    trial = Trial(wav(knock))
    assert struct.unpack_from("<h", trial.download(), 44 + 2 * 96_000) == (16_421,)
    assert [trial.listen("Before"), trial.listen("After")] == [16_384 / 32_768, 16_421 / 32_768]

    for other in [buzz(12_000, 144_000), knock[:120_000] + buzz(12_000, 24_000)]:
        trial = Trial(wav(knock))
        trial.replace(wav(other))
        assert trial.download() is None, "another sound was downloaded"
        for side in ["Before", "After"]:
            trial = Trial(wav(knock))
            trial.replace(wav(other))
            assert trial.listen(side) == 0, "another sound was played"

    deep = [256 * sample for sample in knock]
    trial = Trial(wav(deep, width=3))
    trial.replace(wav(deep, width=3, title=block(b"LIST", b"INFO" + block(b"INAM", b"Knock\0"))))
    assert trial.download() is None, "a garbled sound was downloaded"


with open_page() as (page, folder):
    page.run(f"localStorage.setup = {json.dumps(json.dumps(SETUP))}")
    page.call("Page.addScriptToEvaluateOnNewDocument", source=WATCH)
    page.call("Page.reload")
    wait_until(lambda: page.run("window.loudest === 0"), "the reload")
    page.wait_for("Open sound")
    check_the_knock()

    # No refused download was only slow to arrive.
    time.sleep(0.5)
    assert not [name for name in os.listdir(folder) if "leveled" in name]
