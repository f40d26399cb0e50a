"""Opens the built site in Chromium, for the checks that a page test can't make."""
import contextlib
import functools
import http.server
import json
import os
import shutil
import subprocess
import tempfile
import threading


class Tab:
    def __init__(self, browser):
        self.browser, self.session, self.last_id, self.unread = browser, {}, 0, b""
        target = self.send("Target.createTarget", url="about:blank")
        self.session = self.send("Target.attachToTarget", flatten=True, **target)

    def send(self, method, **params):
        """Makes one call of the DevTools protocol, whose messages each end with a zero byte."""
        self.last_id += 1
        call = {"id": self.last_id, "method": method, "params": params, **self.session}
        self.browser.stdin.write(json.dumps(call).encode() + b"\0")
        self.browser.stdin.flush()
        while True:
            while b"\0" not in self.unread:
                more = self.browser.stdout.read1()
                assert more, "Chromium has stopped"
                self.unread += more
            message, self.unread = self.unread.split(b"\0", 1)
            reply = json.loads(message)
            if reply.get("id") == self.last_id:
                assert "error" not in reply, reply
                return reply["result"]

    def run(self, script):
        reply = self.send("Runtime.evaluate", expression=script, awaitPromise=True, returnByValue=True)
        assert "exceptionDetails" not in reply, reply
        return reply["result"].get("value")

    def wait_for(self, expression):
        self.run(f"""(async () => {{
          while (!({expression})) await new Promise(done => setTimeout(done, 10))
        }})()""")

    def open_another(self):
        """Opens this page in a second tab, which shares its storage."""
        url = self.run("location.href")
        other = Tab(self.browser)
        other.send("Page.navigate", url=url)
        return other

    def click(self, label):
        button = f"""[...document.querySelectorAll("button")]
          .find(it => (it.ariaLabel ?? it.textContent.trim()) == {json.dumps(label)})"""
        self.wait_for(button)
        self.run(f"{button}.click()")

    @contextlib.contextmanager
    def choosing(self, backup):
        """Chooses a backup, which is given as its JSON's value, so that the page asks about it."""
        with tempfile.NamedTemporaryFile("w", suffix=".json") as file:
            json.dump(backup, file)
            file.flush()
            self.click("Backup")
            chooser = 'document.querySelector("input[type=file]")'
            self.wait_for(chooser)
            found = self.send("Runtime.evaluate", expression=chooser)["result"]
            self.send("DOM.setFileInputFiles", files=[file.name], objectId=found["objectId"])
            yield

    def restore(self, backup):
        with self.choosing(backup):
            self.click("Restore")
        self.wait_for('!document.querySelector(".welcome")')
        self.click("Close")

    def texts(self, selector):
        return self.run(f'[...document.querySelectorAll("{selector}")].map(it => it.textContent)')

    def type(self, row, text):
        """Replaces what's in one of the open shift's cells."""
        self.run(f"""document.querySelector('.open input[aria-label^="{row},"]').focus();
          document.activeElement.select()""")
        self.send("Input.insertText", text=text)


class QuietFiles(http.server.SimpleHTTPRequestHandler):
    def log_message(self, *_):
        pass


@contextlib.contextmanager
def device():
    """Gives the site's address, and a folder where a browser keeps what it saves."""
    files = functools.partial(QuietFiles, directory=os.environ["SITE"])
    server = http.server.ThreadingHTTPServer(("127.0.0.1", 0), files)
    threading.Thread(target=server.serve_forever, daemon=True).start()
    with tempfile.TemporaryDirectory(ignore_cleanup_errors=True) as profile:
        yield f"http://127.0.0.1:{server.server_port}", profile


@contextlib.contextmanager
def open_browser(address, profile, bytes_allowed=None, seconds_allowed=180):
    """The browser is killed at the end, with no time to finish what it's saving."""
    program = os.environ.get("CHROME_PATH") or shutil.which("chromium") or shutil.which("google-chrome")
    assert program, "Put Chromium on PATH, or name it in CHROME_PATH."

    # Chromium takes its calls on descriptor 3, and replies on 4.
    browser = subprocess.Popen(
        ["sh", "-c", 'exec "$@" 3<&0 4>&1 >/dev/null 2>&1', "sh", program, "--headless",
         "--no-sandbox", "--disable-background-networking", "--remote-debugging-pipe",
         f"--user-data-dir={profile}"],
        stdin=subprocess.PIPE, stdout=subprocess.PIPE)
    deadline = threading.Timer(seconds_allowed, browser.kill)
    deadline.start()
    try:
        tab = Tab(browser)
        tab.send("Emulation.setDeviceMetricsOverride", width=1280, height=800, deviceScaleFactor=1, mobile=False)
        if bytes_allowed:
            tab.send("Storage.overrideQuotaForOrigin", origin=address, quotaSize=bytes_allowed)
        tab.send("Page.navigate", url=address)
        tab.wait_for('document.querySelector(".sheet")')
        yield tab
    finally:
        deadline.cancel()
        browser.kill()
        browser.wait()


@contextlib.contextmanager
def open_site():
    with device() as (address, profile), open_browser(address, profile) as tab:
        yield tab
