"""Drives the built site in a real Chromium, for what a page test can't do: paper, and a kill."""
import base64
import contextlib
import datetime
import functools
import http.server
import json
import os
import select
import shutil
import signal
import subprocess
import sys
import tempfile
import threading
import time

PROGRAM = (
    os.environ.get("CHROME") or os.environ.get("CHROME_PATH")
    or shutil.which("chromium") or shutil.which("google-chrome")
)
PATIENCE = 60  # Seconds that any one step may take.
A4, LETTER = (8.27, 11.69), (8.5, 11)


def kyiv(text):
    """A winter's time in Kyiv, such as "2027-01-04T11:00", in seconds since 1970."""
    return int(datetime.datetime.fromisoformat(text + "+02:00").timestamp())


def expect(found, wanted, what):
    assert found == wanted, f"{what}: wanted {wanted!r}, and found {found!r}"


class QuietHandler(http.server.SimpleHTTPRequestHandler):
    def log_message(self, *_):
        pass


@functools.cache
def address():
    """Serves the site until the script ends."""
    handler = functools.partial(QuietHandler, directory=os.environ["SITE"])
    server = http.server.ThreadingHTTPServer(("127.0.0.1", 0), handler)
    threading.Thread(target=server.serve_forever, daemon=True).start()
    return f"http://127.0.0.1:{server.server_port}/"


@contextlib.contextmanager
def device():
    """A computer in Kyiv, whose browser keeps its storage from one start to the next."""
    if not PROGRAM:
        with open(os.environ["SKIP_FILE"], "w") as reason:
            reason.write("Chromium wasn't found.")
        sys.exit(0)

    with tempfile.TemporaryDirectory(ignore_cleanup_errors=True) as folder:
        browser = Browser(folder)
        try:
            yield browser
        finally:
            browser.kill()


class Browser:
    def __init__(self, folder):
        self.folder, self.process = folder, None

    def start(self, at):
        """Starts the browser and opens the page, with a clock that runs on from `at`."""
        command = [PROGRAM, "--headless", "--remote-debugging-pipe", "--lang=en-US"]
        command += ["--disable-background-networking", f"--user-data-dir={self.folder}/profile"]
        if os.environ.get("STET_NO_BROWSER_SANDBOX"):
            command.append("--no-sandbox")

        # Chromium reads its commands from descriptor 3, and answers on 4.
        self.process = subprocess.Popen(
            ["sh", "-c", 'exec "$@" 3<&0 4>&1 </dev/null >/dev/null 2>&1', "sh", *command],
            stdin=subprocess.PIPE, stdout=subprocess.PIPE, bufsize=0, start_new_session=True,
            env={**os.environ, "TZ": "Europe/Kyiv", "TMPDIR": self.folder},
        )
        self.received, self.calls, self.session = b"", 0, None
        target = self.call("Target.createTarget", url="about:blank")
        self.session = self.call("Target.attachToTarget", flatten=True, **target)["sessionId"]
        self.resize(1366, 768)
        self.call("Page.enable")
        self.call("Page.addScriptToEvaluateOnNewDocument", source="""{
            window.clockLead = %d;
            const Real = Date, now = () => Real.now() + clockLead;
            Date = new Proxy(Real, {
                construct: (_, given) => given.length ? new Real(...given) : new Real(now()),
                get: (_, name) => name == "now" ? now : Real[name],
            });
        }""" % round((kyiv(at) - time.time()) * 1000))
        self.call("Page.navigate", url=address())
        self.wait_for("document.querySelector('main')")

    def quit(self):
        self.session = None
        self.call("Browser.close")
        self.process.wait(PATIENCE)
        self.kill()

    def kill(self):
        if self.process:
            with contextlib.suppress(ProcessLookupError):
                os.killpg(self.process.pid, signal.SIGKILL)
            self.process.wait()
            self.process = None

    def call(self, method, **params):
        self.calls += 1
        message = {"id": self.calls, "method": method, "params": params}
        if self.session:
            message["sessionId"] = self.session
        self.process.stdin.write(json.dumps(message).encode() + b"\0")
        while True:
            while b"\0" not in self.received:
                assert select.select([self.process.stdout], [], [], PATIENCE)[0], f"{method} hung"
                more = self.process.stdout.read(1 << 20)
                assert more, f"Chromium ended during {method}"
                self.received += more
            text, self.received = self.received.split(b"\0", 1)
            reply = json.loads(text)
            if reply.get("id") == self.calls:
                assert "error" not in reply, reply
                return reply["result"]

    def run(self, script):
        reply = self.call("Runtime.evaluate", expression=script, returnByValue=True, awaitPromise=True)
        assert "exceptionDetails" not in reply, reply
        return reply["result"].get("value")

    def wait_for(self, script):
        deadline = time.monotonic() + PATIENCE
        while not self.run(f"!!({script})"):
            assert time.monotonic() < deadline, f"never came true: {script}"
            time.sleep(0.05)

    def wait_until(self, at):
        """Unless REAL_TIME is set, a long wait skips ahead, by less than would look like a power cut."""
        while (left := kyiv(at) - self.run("Date.now()") / 1000) > 0:
            if left > 20 and not os.environ.get("REAL_TIME"):
                self.run(f"clockLead += {round(min(left - 8, 200) * 1000)}")
            time.sleep(min(left, 1.5))

    def texts(self, selector):
        found = self.run(f"[...document.querySelectorAll({json.dumps(selector)})].map(it => it.innerText)")
        return [" ".join(text.split()) for text in found]

    def resize(self, width, height):
        self.call(
            "Emulation.setDeviceMetricsOverride",
            width=width, height=height, deviceScaleFactor=1, mobile=False,
        )

    def find(self, selector, label):
        """Waits for a match with that label, and returns a script that gives the last one."""
        found = f"""[...document.querySelectorAll({json.dumps(selector)})].findLast(it =>
            it.checkVisibility()
                && (it.ariaLabel ?? it.innerText).trim().split("\\n")[0] == {json.dumps(label)})"""
        self.wait_for(found)
        return found

    def click(self, *labels):
        """Presses each button from the keyboard, since a toast may be over it."""
        for label in labels:
            self.run(self.find("button:enabled", label) + ".focus()")
            for step in ["keyDown", "keyUp"]:
                self.call("Input.dispatchKeyEvent", type=step, key="Enter", text="\r", windowsVirtualKeyCode=13)
            self.run("new Promise(done => requestAnimationFrame(() => requestAnimationFrame(done)))")

    def type(self, label, text):
        self.run(f"""(field => {{
            const text = {json.dumps(text)};
            field.value = [...field.options ?? []].find(it => it.text == text)?.value ?? text;
            for (const name of ["input", "change"]) field.dispatchEvent(new Event(name, {{ bubbles: true }}));
        }})({self.find("label", label)}.control)""")

    def choose_backup(self, book):
        path = f"{self.folder}/backup.json"
        with open(path, "w") as file:
            json.dump(book, file)
        self.click("Backup")
        field = self.call("Runtime.evaluate", expression="document.querySelector('[type=file]')")
        self.call("DOM.setFileInputFiles", files=[path], objectId=field["result"]["objectId"])

    def restore(self, book):
        self.choose_backup(book)
        self.click("Restore")

    def print(self, paper=A4, **options):
        """The page as a PDF file."""
        self.wait_for("!document.querySelector('dialog[open]')?.getAnimations().length")
        width, height = paper
        reply = self.call("Page.printToPDF", paperWidth=width, paperHeight=height, **options)
        return base64.b64decode(reply["data"])


def book_of(entries, redwood_jobs=("Portal",)):
    """A backup in which Booking is Alder's. Each entry is a job's name, a start and a length."""
    def client(name, zone, minutes, color):
        rounding = {"direction": "up", "minutes": minutes}
        return {"name": name, "zone": zone, "rounding": rounding, "color": color}

    jobs = [*redwood_jobs, "Booking"]
    return {
        "clients": [
            client("Redwood", "America/Los_Angeles", 15, "teal"),
            client("Alder", "Europe/London", 30, "violet"),
        ],
        "jobs": [{"name": name, "client": int(name == "Booking")} for name in jobs],
        "entries": [
            [{"job": jobs.index(job)}, start, start + seconds, 0]
            for job, start, seconds in sorted(entries, key=lambda entry: entry[1])
        ],
        "on_hold": [], "interruptions": 0, "is_sample": False,
    }
