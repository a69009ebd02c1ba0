"""Drives the built page in Chromium, in real time and with real files, as no page test can."""
import contextlib, functools, http.server, json, os, subprocess, tempfile, threading, time


class Page:
    """`folder` starts empty, and the page's downloads go to it."""

    def __init__(self, folder, address, probe):
        self.folder = folder
        (their_input, commands), (replies, their_output) = os.pipe(), os.pipe()
        self.chromium = subprocess.Popen(
            ["bash", "-c", f'exec "$@" 3<&{their_input} 4>&{their_output}', "-",
             os.environ.get("CHROME_PATH", "chromium"), "--headless", "--no-sandbox",
             "--remote-debugging-pipe", "--autoplay-policy=no-user-gesture-required",
             "--window-size=1280,1000", f"--user-data-dir={folder}/profile"],
            pass_fds=[their_input, their_output], stderr=subprocess.DEVNULL)
        self.commands, self.replies, self.unread = commands, replies, b""
        self.session, self.count = {}, 0
        self.call("Browser.setDownloadBehavior", behavior="allow", downloadPath=folder)
        tab = self.call("Target.createTarget", url="about:blank")
        self.session = self.call("Target.attachToTarget", flatten=True, **tab)
        self.call("Page.enable")
        self.call("Page.addScriptToEvaluateOnNewDocument", source=probe)
        self.call("Page.navigate", url=address)
        self.wait_for("Open sound")

    def call(self, method, **params):
        self.count += 1
        command = {"id": self.count, "method": method, "params": params, **self.session}
        os.write(self.commands, json.dumps(command).encode() + b"\0")
        while True:
            while b"\0" not in self.unread:
                self.unread += os.read(self.replies, 1 << 20)
            text, self.unread = self.unread.split(b"\0", 1)
            if (reply := json.loads(text)).get("id") == self.count:
                return reply["result"]

    def run(self, code):
        reply = self.call("Runtime.evaluate", expression=code, returnByValue=True)
        assert "exceptionDetails" not in reply, reply
        return reply["result"].get("value")

    def wait_for(self, text):
        wait_until(lambda: text in (self.run("document.body?.innerText") or ""), text)

    def click(self, label):
        self.run(f"[...document.querySelectorAll('button')]"
                 f".find(it => it.innerText.trim().startsWith({label!r})).click()")

    def set_ceiling(self, decibels):
        self.run("document.querySelector('.ceiling input').select()")
        self.call("Input.insertText", text=str(decibels))
        self.run("document.activeElement.blur()")

    def choose(self, path):
        field = self.call("Runtime.evaluate", expression="document.querySelector('[type=file]')")
        self.call("DOM.setFileInputFiles", files=[path], objectId=field["result"]["objectId"])

    def use(self, path, verdict):
        self.choose(path)
        self.wait_for(verdict)
        self.click("Use readings")


def wait_until(condition, title):
    deadline = time.time() + 300
    while not condition():
        assert time.time() < deadline, f"gave up waiting for {title}"
        time.sleep(0.02)


class Site(http.server.SimpleHTTPRequestHandler):
    def do_GET(self):
        if self.path not in self.server.scripts:
            return super().do_GET()
        self.send_response(200)
        self.send_header("Content-Type", "text/javascript")
        self.end_headers()
        self.wfile.write(self.server.scripts[self.path])

    def log_message(self, *_):
        pass


@contextlib.contextmanager
def open_page(probe="", scripts=()):
    """`probe` is JavaScript that runs before the page, and `scripts` has any that it loads, by path."""
    site = functools.partial(Site, directory=os.environ.get("SITE", "site/tmp/site"))
    server = http.server.ThreadingHTTPServer(("127.0.0.1", 0), site)
    server.scripts = dict(scripts)
    threading.Thread(target=server.serve_forever, daemon=True).start()
    with tempfile.TemporaryDirectory(ignore_cleanup_errors=True) as folder:
        page = Page(folder, f"http://127.0.0.1:{server.server_port}/", probe)
        try:
            yield page
        finally:
            page.chromium.terminate()
            page.chromium.wait()
