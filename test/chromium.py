"""Opens the built page in Chromium, for the scripts beside this file."""
import base64, contextlib, fcntl, functools, http.server, json, os, shutil, subprocess, tempfile
import threading, time

# The page's clock starts at noon today, and setNoon moves it to another day.
CLOCK = """{
  const now = Date.now
  window.setNoon = day => {
    const ahead = new Date(`${day}T12:00`) - now()
    Date.now = () => now() + ahead
  }
  setNoon("TODAY")
}"""


class Tab:
    """A tab of a headless Chromium, which is driven over its debugging pipe."""

    def __init__(self, folder, today):
        self.folder, self.count, self.unread, self.session = folder, 0, b"", {}
        (commands, self.sender), (self.receiver, replies) = os.pipe(), os.pipe()

        def give_pipes():
            ends = [fcntl.fcntl(end, fcntl.F_DUPFD, 5) for end in (commands, replies)]
            os.dup2(ends[0], 3)
            os.dup2(ends[1], 4)

        program = os.environ.get("CHROME_PATH") or os.environ.get("CHROME") or shutil.which("chromium")
        as_root = ["--no-sandbox"] if os.geteuid() == 0 else []  # Root can't have Chromium's sandbox.
        self.browser = subprocess.Popen(
            [program, "--headless", "--remote-debugging-pipe", "--lang=en-US", *as_root,
             "--disable-background-networking", f"--user-data-dir={folder}/profile"],
            preexec_fn=give_pipes, close_fds=False, stderr=subprocess.DEVNULL)
        os.close(commands)
        os.close(replies)
        target = self.call("Target.createTarget", url="about:blank")
        self.session = self.call("Target.attachToTarget", flatten=True, **target)
        self.call("Page.enable")
        self.call("Page.addScriptToEvaluateOnNewDocument", source=CLOCK.replace("TODAY", today))

    def call(self, method, **params):
        self.count += 1
        message = {"id": self.count, "method": method, "params": params, **self.session}
        os.write(self.sender, json.dumps(message).encode() + b"\0")
        while True:
            while b"\0" not in self.unread:
                more = os.read(self.receiver, 1 << 20)
                assert more, "Chromium has stopped"
                self.unread += more
            text, self.unread = self.unread.split(b"\0", 1)
            reply = json.loads(text)
            if reply.get("id") == self.count:
                assert "result" in reply, reply
                return reply["result"]

    def wait_for(self, expression):
        for _ in range(600):
            found = self.call("Runtime.evaluate", expression=expression)["result"]
            if found.get("subtype") == "node" or found.get("value"):
                return found
            time.sleep(0.05)
        raise AssertionError(f"the page never had {expression}")

    def click(self, label):
        button = self.wait_for("[...document.querySelectorAll('button')].find("
                               f"it => (it.ariaLabel ?? it.textContent) == {json.dumps(label)})")
        self.call("Runtime.callFunctionOn", objectId=button["objectId"],
                  functionDeclaration="function () { this.click() }")

    def evaluate(self, expression):
        reply = self.call("Runtime.evaluate", expression=expression, returnByValue=True)
        assert "exceptionDetails" not in reply, reply
        return reply["result"].get("value")

    def texts(self, selector):
        self.wait_for(f"document.querySelector({json.dumps(selector)})")
        return self.evaluate(f"[...document.querySelectorAll({json.dumps(selector)})].map(it => it.textContent)")

    def field(self, label):
        found = f"[...document.forms[0]?.elements ?? []].find(it => it.labels?.[0]?.textContent.trim() == {json.dumps(label)})"
        self.wait_for(found)
        return found

    def value(self, label):
        return self.evaluate(f"{self.field(label)}.value")

    def type(self, label, text):
        self.evaluate(f"(it => {{ it.value = {json.dumps(text)};"
                      f" it.dispatchEvent(new Event('input', {{bubbles: true}})) }})({self.field(label)})")

    def restore(self, licenses, courses):
        """Restores a backup into an empty log, which leaves a toast on the screen."""
        path = f"{self.folder}/backup.json"
        with open(path, "w") as backup:
            json.dump({"licenses": licenses, "courses": courses}, backup)
        field = self.wait_for("document.querySelector('input[type=file]')")
        self.call("DOM.setFileInputFiles", files=[path], objectId=field["objectId"])
        self.wait_for("document.querySelector('#licenses')")

    def erase(self):
        self.click("Erase everything")
        self.click("Erase")
        self.wait_for("document.querySelector('.welcome')")

    def open_report(self, name):
        self.click(f"Where the hours went for {name}")
        self.wait_for("document.querySelector('dialog:modal')")

    def close_report(self):
        self.click("Close")
        self.wait_for("!document.querySelector('dialog:modal')")

    def print(self):
        return base64.b64decode(self.call("Page.printToPDF")["data"])

    def close(self):
        os.close(self.sender)
        self.browser.wait()


class Files(http.server.SimpleHTTPRequestHandler):
    def log_message(self, *_):
        pass


@contextlib.contextmanager
def open_page(today):
    files = functools.partial(Files, directory=os.environ["SITE"])
    server = http.server.ThreadingHTTPServer(("127.0.0.1", 0), files)
    with tempfile.TemporaryDirectory(ignore_cleanup_errors=True) as folder:
        with contextlib.closing(Tab(folder, today)) as tab:
            threading.Thread(target=server.serve_forever, daemon=True).start()
            tab.call("Page.navigate", url=f"http://127.0.0.1:{server.server_port}")
            yield tab


def license(name, due_on, required):
    return {"id": name, "name": name, "starts_on": "2026-01-01", "due_on": due_on, "required": required}


def course(title, taken_on, hours):
    return {"id": title, "title": title, "taken_on": taken_on, "hours": hours, "format": "live"}
