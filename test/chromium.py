"""Drives the built page in Chromium, in real time and with real files, as no page test can."""
import contextlib, functools, http.server, json, os, subprocess, tempfile, threading, time

# This notes the page's longest pause, and copies the left channel of what a file's deck plays.
PROBE = """
window.longestPause = 0; window.heard = []; window.contexts = [];
new PerformanceObserver(list => {
  for (const task of list.getEntries()) longestPause = Math.max(longestPause, task.duration);
}).observe({ entryTypes: ["longtask"] });
window.AudioContext = class extends AudioContext {
  constructor(options) {
    super(options);
    if (!options?.sampleRate) return;
    contexts.push(this);
    const samples = window.heard = [];
    const speaker = this.destination, hub = new GainNode(this);
    Object.defineProperty(this, "destination", { value: hub });
    Promise.all([this.suspend(), this.audioWorklet.addModule("/tap.js")]).then(() => {
      const tap = new AudioWorkletNode(this, "tap");
      tap.port.onmessage = event => samples.push(...event.data);
      hub.connect(tap).connect(speaker);
      this.resume();
    });
  }
};
"""

# A ScriptProcessorNode would be simpler, but now and then it drops a block itself.
TAP = b"""
registerProcessor("tap", class extends AudioWorkletProcessor {
  process([[left = new Float32Array(128)]]) { this.port.postMessage(left); return true; }
});
"""


class Page:
    def __init__(self, folder, address, probe):
        (their_input, commands), (replies, their_output) = os.pipe(), os.pipe()
        self.chromium = subprocess.Popen(
            ["bash", "-c", f'exec "$@" 3<&{their_input} 4>&{their_output}', "-",
             os.environ.get("CHROME_PATH", "chromium"), "--headless", "--no-sandbox",
             "--remote-debugging-pipe", "--autoplay-policy=no-user-gesture-required",
             "--window-size=1280,1000", f"--user-data-dir={folder}/profile"],
            pass_fds=[their_input, their_output], stderr=subprocess.DEVNULL)
        self.commands, self.replies, self.unread = commands, replies, b""
        self.session, self.count = {}, 0
        self.call("Browser.setDownloadBehavior", behavior="allow", downloadPath=folder)
        tab = self.call("Target.createTarget", url="about:blank")
        self.session = self.call("Target.attachToTarget", flatten=True, **tab)
        self.call("Page.enable")
        self.call("Page.addScriptToEvaluateOnNewDocument", source=probe)
        self.call("Page.navigate", url=address)
        self.wait_for("Open sound")

    def call(self, method, **params):
        self.count += 1
        command = {"id": self.count, "method": method, "params": params, **self.session}
        os.write(self.commands, json.dumps(command).encode() + b"\0")
        while True:
            while b"\0" not in self.unread:
                self.unread += os.read(self.replies, 1 << 20)
            text, self.unread = self.unread.split(b"\0", 1)
            if (reply := json.loads(text)).get("id") == self.count:
                return reply["result"]

    def run(self, code):
        reply = self.call("Runtime.evaluate", expression=code, returnByValue=True)
        assert "exceptionDetails" not in reply, reply
        return reply["result"].get("value")

    def wait_for(self, text):
        wait_until(lambda: text in (self.run("document.body?.innerText") or ""), text)

    def click(self, label):
        self.run(f"[...document.querySelectorAll('button')]"
                 f".find(it => it.innerText.trim().startsWith({label!r})).click()")

    def set_ceiling(self, decibels):
        self.run("document.querySelector('.ceiling input').select()")
        self.call("Input.insertText", text=str(decibels))
        self.run("document.activeElement.blur()")

    def choose(self, path):
        field = self.call("Runtime.evaluate", expression="document.querySelector('[type=file]')")
        self.call("DOM.setFileInputFiles", files=[path], objectId=field["result"]["objectId"])

    def use(self, path, verdict):
        self.choose(path)
        self.wait_for(verdict)
        self.click("Use readings")

    def listen(self, seconds, meanwhile=lambda: None):
        """Returns the 24-bit samples that the latest deck has played, from the first that isn't 0."""
        for _ in range(2 * seconds):
            time.sleep(0.5)
            meanwhile()
        return self.run("heard.slice(heard.findIndex(it => it)).map(it => Math.round(it * 2 ** 23))")

    def timed(self, title, work, longest_pause):
        began = time.time()
        self.run("longestPause = 0")
        work()
        time.sleep(0.2)
        pause = self.run("longestPause")
        print(f"{title}: {time.time() - began:.1f} s, and the longest pause was {pause} ms")
        assert pause < longest_pause


def wait_until(condition, title):
    deadline = time.time() + 300
    while not condition():
        assert time.time() < deadline, f"gave up waiting for {title}"
        time.sleep(0.02)


class Site(http.server.SimpleHTTPRequestHandler):
    def do_GET(self):
        if self.path != "/tap.js":
            return super().do_GET()
        self.send_response(200)
        self.send_header("Content-Type", "text/javascript")
        self.end_headers()
        self.wfile.write(TAP)

    def log_message(self, *_):
        pass


@contextlib.contextmanager
def open_page(probe=PROBE):
    """Gives the page, and an empty folder that its downloads go to. `probe` runs before the page."""
    site = functools.partial(Site, directory=os.environ.get("SITE", "site/tmp/site"))
    server = http.server.ThreadingHTTPServer(("127.0.0.1", 0), site)
    threading.Thread(target=server.serve_forever, daemon=True).start()
    with tempfile.TemporaryDirectory(ignore_cleanup_errors=True) as folder:
        page = Page(folder, f"http://127.0.0.1:{server.server_port}/", probe)
        try:
            yield page, folder
        finally:
            page.chromium.terminate()
            page.chromium.wait()
