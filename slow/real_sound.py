#!/usr/bin/env python3
"""Records what Chromium plays, and takes an hour of 24-bit stereo through the page.

That needs 4 GB of disk. From the project's top, run `stet build && slow/real_sound.py`.
"""
import filecmp, os, random, struct, sys, time

sys.path.insert(0, os.path.join(os.path.dirname(__file__), "..", "test"))
from chromium import open_page, wait_until

# This notes the page's longest pause, and copies the left channel of what a file's deck plays.
PROBE = """
window.longestPause = 0; window.heard = []; window.contexts = [];
new PerformanceObserver(list => {
  for (const task of list.getEntries()) longestPause = Math.max(longestPause, task.duration);
}).observe({ entryTypes: ["longtask"] });
window.AudioContext = class extends AudioContext {
  constructor(options) {
    super(options);
    if (!options?.sampleRate) return;
    contexts.push(this);
    const samples = window.heard = [];
    const speaker = this.destination, hub = new GainNode(this);
    Object.defineProperty(this, "destination", { value: hub });
    Promise.all([this.suspend(), this.audioWorklet.addModule("/tap.js")]).then(() => {
      const tap = new AudioWorkletNode(this, "tap");
      tap.port.onmessage = event => samples.push(...event.data);
      hub.connect(tap).connect(speaker);
      this.resume();
    });
  }
};
"""

# A ScriptProcessorNode would be simpler, but now and then it drops a block itself.
TAP = b"""
registerProcessor("tap", class extends AudioWorkletProcessor {
  process([[left = new Float32Array(128)]]) { this.port.postMessage(left); return true; }
});
"""


def listen(page, seconds, meanwhile=lambda: None):
    """Returns the 24-bit samples that the latest deck has played, from the first that isn't 0."""
    for _ in range(2 * seconds):
        time.sleep(0.5)
        meanwhile()
    return page.run("heard.slice(heard.findIndex(it => it)).map(it => Math.round(it * 2 ** 23))")


def timed(page, title, work, longest_pause):
    began = time.time()
    page.run("longestPause = 0")
    work()
    time.sleep(0.2)
    pause = page.run("longestPause")
    print(f"{title}: {time.time() - began:.1f} s, and the longest pause was {pause} ms")
    assert pause < longest_pause


def stereo(samples):
    return b"".join(sample.to_bytes(3, "little", signed=True) * 2 for sample in samples)


def write_wav(path, rate, parts):
    size = sum(map(len, parts))
    with open(path, "wb") as file:
        file.write(struct.pack("<4sI8sIHHIIHH4sI", b"RIFF", 36 + size, b"WAVEfmt ", 16, 1, 2, rate,
                               rate * 6, 6, 24, b"data", size))
        file.writelines(parts)
    return path


def largest_sample(path):
    largest = 0
    with open(path, "rb") as file:
        file.seek(file.read(100).index(b"data") + 8)
        while narrow := file.read(3 << 20):
            wide = bytearray(len(narrow) // 3 * 4)
            wide[1::4], wide[2::4], wide[3::4] = narrow[0::3], narrow[1::3], narrow[2::3]
            samples = memoryview(wide).cast("i")
            largest = max(largest, max(samples), -min(samples))
    return largest >> 8


def check_playing(page):
    page.click("Straighten")
    page.click("Listen")
    for rate in [44_100, 11_025]:
        ramp = list(range(1, 2 * rate + 1))
        path = write_wav(f"{page.folder}/ramp-{rate}.wav", rate, [stereo(ramp)])
        page.use(path, "100 readings")
        heard = listen(page, 5)
        assert len(heard) > 3 * rate and heard == (ramp * 3)[:len(heard)], "it skipped"
        assert page.run("contexts.filter(it => it.state != 'closed').length") == 1

    # A change of gain, there and back, loses no time.
    labels = iter(["Firm", "Straighten"] + ["After"] * 6)
    heard = listen(page, 4, lambda: page.click(next(labels)))
    assert max(heard) > len(ramp) and (heard[-1] - heard[0] - len(heard) + 1) % len(ramp) == 0

    write_wav(path, rate, [stereo(reversed(ramp))])
    page.wait_for("Open ramp-11025.wav again")
    page.click("Stop")
    wait_until(lambda: page.run("contexts.every(it => it.state == 'closed')"), "silence")
    print("Playing: every sample came in order, and a changed file was asked for again")


def check_an_hour(page):
    rng = random.Random(1)
    half_seconds = [stereo(rng.randint(-height, height) for _ in range(24_000))
                    for height in [1_500_000, 900_000, 300_000, 200_000, 8000, 7000]]
    parts = rng.choices(half_seconds, k=7200)
    page.choose(write_wav(f"{page.folder}/over.wav", 48_000, parts + [stereo([1])]))
    page.wait_for("It's over an hour long.")
    page.click("Cancel")

    hour = write_wav(f"{page.folder}/hour.wav", 48_000, parts)
    leveled = f"{page.folder}/hour-leveled.wav"

    def download():
        page.click("Download sound")
        wait_until(lambda: os.path.exists(leveled), "the download")

    timed(page, "Opening", lambda: (page.choose(hour), page.wait_for("36,000 readings")), 300)
    timed(page, "Accepting", lambda: page.click("Use readings"), 3000)
    page.click("Listen")
    heard = listen(page, 3)
    assert len(heard) > 48_000 and b"".join(parts[:8]).startswith(stereo(heard))
    timed(page, "Playing", lambda: time.sleep(3), 300)
    page.click("Stop")
    timed(page, "Downloading", download, 300)
    assert filecmp.cmp(hour, leveled, shallow=False)
    os.remove(leveled)
    page.click("Firm")
    timed(page, "Downloading a suggestion", download, 300)
    assert os.path.getsize(leveled) == os.path.getsize(hour)
    os.remove(leveled)

    page.set_ceiling(-20)
    timed(page, "Catching peaks", lambda: page.run("document.querySelector('[role=switch]').click()"), 3000)
    print(page.run("document.querySelector('#caught').innerText"))
    ceiling = 2 ** 23 / 10
    page.click("Listen")
    assert 0.99 * ceiling < max(map(abs, listen(page, 4))) <= ceiling
    page.click("Stop")
    timed(page, "Downloading with peaks caught", download, 300)
    assert 0.999 * ceiling < largest_sample(leveled) <= ceiling
    print("The page holds", page.run("performance.memory.usedJSHeapSize >> 20"), "MB")
    page.call("Page.reload")
    page.wait_for("Open hour.wav again")


with open_page(PROBE, scripts={"/tap.js": TAP}) as page:
    check_playing(page)
    check_an_hour(page)
