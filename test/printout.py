#!/usr/bin/env python3
"""Prints the built page to PDFs in Chromium, and reads back their sheets and their text.

A page test has no sheets of paper, and can't see the text that a PDF holds under the white.
"""
import base64, fcntl, functools, http.server, json, os, re, shutil, subprocess
import tempfile, threading, time, zlib

CLOCK = """{
  const now = Date.now, ahead = new Date(2027, 0, 8, 12) - now()
  Date.now = () => now() + ahead
}"""


class Tab:
    """A tab of a headless Chromium, which is driven over its debugging pipe."""

    def __init__(self, folder):
        self.folder, self.count, self.unread, self.session = folder, 0, b"", {}
        (commands, self.sender), (self.receiver, replies) = os.pipe(), os.pipe()

        def give_pipes():
            ends = [fcntl.fcntl(end, fcntl.F_DUPFD, 5) for end in (commands, replies)]
            os.dup2(ends[0], 3)
            os.dup2(ends[1], 4)

        program = os.environ.get("CHROME_PATH") or os.environ.get("CHROME") or shutil.which("chromium")
        as_root = ["--no-sandbox"] if os.geteuid() == 0 else []  # Root can't have Chromium's sandbox.
        self.browser = subprocess.Popen(
            [program, "--headless", "--remote-debugging-pipe", "--lang=en-US", *as_root,
             "--disable-background-networking", f"--user-data-dir={folder}/profile"],
            preexec_fn=give_pipes, close_fds=False, stderr=subprocess.DEVNULL)
        os.close(commands)
        os.close(replies)
        target = self.call("Target.createTarget", url="about:blank")
        self.session = self.call("Target.attachToTarget", flatten=True, **target)
        self.call("Page.enable")
        self.call("Page.addScriptToEvaluateOnNewDocument", source=CLOCK)

    def call(self, method, **params):
        self.count += 1
        message = {"id": self.count, "method": method, "params": params, **self.session}
        os.write(self.sender, json.dumps(message).encode() + b"\0")
        while True:
            while b"\0" not in self.unread:
                more = os.read(self.receiver, 1 << 20)
                assert more, "Chromium has stopped"
                self.unread += more
            text, self.unread = self.unread.split(b"\0", 1)
            reply = json.loads(text)
            if reply.get("id") == self.count:
                assert "result" in reply, reply
                return reply["result"]

    def wait_for(self, expression):
        for _ in range(600):
            found = self.call("Runtime.evaluate", expression=expression)["result"]
            if found.get("subtype") == "node" or found.get("value"):
                return found
            time.sleep(0.05)
        raise AssertionError(f"the page never had {expression}")

    def click(self, label):
        button = self.wait_for("[...document.querySelectorAll('button')].find("
                               f"it => (it.ariaLabel ?? it.textContent) == {json.dumps(label)})")
        self.call("Runtime.callFunctionOn", objectId=button["objectId"],
                  functionDeclaration="function () { this.click() }")

    def restore(self, licenses, courses):
        """Restores a backup into an empty log, which leaves a toast on the screen."""
        path = f"{self.folder}/backup.json"
        with open(path, "w") as backup:
            json.dump({"licenses": licenses, "courses": courses}, backup)
        field = self.wait_for("document.querySelector('input[type=file]')")
        self.call("DOM.setFileInputFiles", files=[path], objectId=field["objectId"])
        self.wait_for("document.querySelector('#licenses')")

    def erase(self):
        self.click("Erase everything")
        self.click("Erase")
        self.wait_for("document.querySelector('.welcome')")

    def open_report(self, name):
        self.click(f"Where the hours went for {name}")
        self.wait_for("document.querySelector('dialog:modal')")

    def close_report(self):
        self.click("Close")
        self.wait_for("!document.querySelector('dialog:modal')")

    def print(self):
        return base64.b64decode(self.call("Page.printToPDF")["data"])

    def close(self):
        os.close(self.sender)
        self.browser.wait()


def sheets_of(pdf):
    """The text of each sheet, seen or hidden. A PDF needn't hold its spaces, so there are none."""
    objects = dict(re.findall(r"(\d+) 0 obj\n(.*?)\nendobj", pdf.decode("latin-1"), re.S))

    def stream(number):
        head, body = objects[number].split("stream\n", 1)
        return zlib.decompress(body.encode("latin-1")).decode("latin-1") if "/FlateDecode" in head else body

    def linked(owner, key):
        return re.search(key + r" (\d+) 0 R", owner)[1]

    @functools.cache
    def letters(font):
        found = {}
        for line in stream(linked(objects[font], "/ToUnicode")).split("endcodespacerange")[1].splitlines():
            match re.findall(r"<(\w+)>", line):
                case [code, text]:
                    found[code] = bytes.fromhex(text).decode("utf-16-be")
                case [first, last, start]:
                    for step in range(int(last, 16) - int(first, 16) + 1):
                        found[f"{int(first, 16) + step:0{len(first)}X}"] = chr(int(start, 16) + step)
        return found

    # Chromium names a font, or a part that's drawn by itself, by its object's number.
    def text_of(number):
        text = ""
        for font, codes, part in re.findall(r"/F(\d+) [\d.]+ Tf|<(\w+)> Tj|/X(\d+) Do", stream(number)):
            if font:
                known = letters(font)
                width = len(next(iter(known)))
            elif codes:
                text += "".join(known[codes[at:at + width]] for at in range(0, len(codes), width))
            elif "/Subtype /Form" in objects[part]:
                text += text_of(part)
        return text

    sheets = [body for body in objects.values() if re.match(r"<</Type /Page\b", body)]
    return [squeezed(text_of(linked(sheet, "/Contents"))) for sheet in sheets]


def squeezed(text):
    return "".join(text.split()).replace("ﬁ", "fi").replace("ﬂ", "fl")


def license(name, due_on, required):
    return {"id": name, "name": name, "starts_on": "2026-01-01", "due_on": due_on, "required": required}


def course(title, taken_on, hours):
    return {"id": title, "title": title, "taken_on": taken_on, "hours": hours, "format": "live"}


CPA, AGENT = license("CPA", "2027-12-31", 40), license("Agent", "2026-12-31", 20)
LEASES, PRIVATE = course("Leases", "2026-06-01", 8), course("Private matter", "2025-03-01", 2)


def a_report_is_printed_alone(tab):
    tab.restore([CPA, AGENT], [LEASES, PRIVATE])
    tab.open_report("CPA")
    sheets = sheets_of(tab.print())
    assert len(sheets) == 1 and "CPA" in sheets[0] and "Leases" in sheets[0], sheets
    others = [squeezed(it) for it in ("Agent", "Private matter", "Monthly pace")]
    assert not any(it in sheets[0] for it in others), sheets

    tab.close_report()
    page = "".join(sheets_of(tab.print()))
    assert all(it in page for it in others + [squeezed("32 h to go")]), page
    tab.erase()


def a_report_of_any_length_has_only_its_own_sheets(tab):
    others = [course(f"Other {at}", "2025-03-01", 1) for at in range(25)]

    # With 31 courses, the diagram just fills a sheet.
    for count in [*range(24), 31, 120]:
        own = [course(f"Lesson {at}.", "2026-06-01", 1) for at in range(count)]
        printouts = []
        for licenses, courses in [([CPA], own), ([AGENT, CPA], others + own)]:
            tab.restore(licenses, courses)
            tab.open_report("CPA")
            printouts.append(sheets_of(tab.print()))
            tab.close_report()
            tab.erase()

        alone, among_others = printouts
        assert among_others == alone and all(alone), (count, printouts)

        # Each course is in the table, and in the diagram.
        assert all("".join(alone).count(squeezed(it["title"])) >= 2 for it in own), (count, alone)


class Files(http.server.SimpleHTTPRequestHandler):
    def log_message(self, *_):
        pass


def main():
    files = functools.partial(Files, directory=os.environ["SITE"])
    server = http.server.ThreadingHTTPServer(("127.0.0.1", 0), files)
    with tempfile.TemporaryDirectory(ignore_cleanup_errors=True) as folder:
        tab = Tab(folder)
        threading.Thread(target=server.serve_forever, daemon=True).start()
        try:
            tab.call("Page.navigate", url=f"http://127.0.0.1:{server.server_port}")
            a_report_is_printed_alone(tab)
            a_report_of_any_length_has_only_its_own_sheets(tab)
        finally:
            tab.close()


if __name__ == "__main__":
    main()
