#!/usr/bin/env python3
"""Presses "Print or save as PDF" on a long declaration in Chromium, and reads the saved PDF back.

Page tests can't do this: only the browser's own print dialog shows what a press of the button prints.
"""
import contextlib
import fcntl
import functools
import http.server
import json
import os
import pathlib
import re
import shutil
import signal
import subprocess
import sys
import tempfile
import threading
import time
import zlib

HOLDERS = [f"Holder {number}" for number in range(1, 91)]


def long_form():
    holders = [("Ann Lee", "person", "40%"), ("Big Bank plc", "company", "10%")]
    holders += [(name, "person", "0.5%") for name in HOLDERS]
    parties = [("Shop", "company", "")] + holders
    details = {"born": "1960-03-09", "nationality": "Irish", "address": "1 Quay Street", "is_politically_exposed": False}
    return {
        "structure": {
            "parties": [[id, {"name": name, "kind": kind}] for id, (name, kind, _) in enumerate(parties)],
            "holdings": [{"id": id, "company": 0, "owner": id, "stake": it[2]} for id, it in enumerate(holders, 1)],
            "exchanges": [[2, "Nasdaq"]],
            "next_id": len(parties),
        },
        "details": [[1, details]],
        "signer": "Al Signer",
    }


def wait_for(what, find):
    deadline = time.monotonic() + 120
    while not (found := find()):
        if time.monotonic() > deadline:
            sys.exit(f"Gave up waiting for {what}.")
        time.sleep(0.1)
    return found


class Tab:
    """Talks to Chromium's one tab, by the DevTools protocol."""

    def __init__(self, requests, replies):
        self.requests, self.replies, self.count, self.session = requests, replies, 0, {}
        [tab] = wait_for("a tab", lambda: [it for it in self.call("Target.getTargets")["targetInfos"] if it["type"] == "page"])
        self.session = self.call("Target.attachToTarget", targetId=tab["targetId"], flatten=True)

    def call(self, method, **params):
        self.count += 1
        self.requests.write(json.dumps({"id": self.count, "method": method, "params": params, **self.session}).encode() + b"\0")
        while True:
            reply = json.loads(b"".join(iter(lambda: self.replies.read(1) or sys.exit("Chromium has gone."), b"\0")))
            if reply.get("id") == self.count:
                return reply.get("result", {})

    def run(self, script):
        return self.call("Runtime.evaluate", expression=script, userGesture=True).get("result", {}).get("value")

    def press(self, label):
        button = f"[...document.querySelectorAll('button:enabled')].find(it => it.textContent.trim() == '{label}')"
        wait_for(label, lambda: self.run(f"!!{button}"))
        self.run(f"{button}.click()")


@contextlib.contextmanager
def open_tab(chromium, folder):
    """Starts a Chromium whose print dialog accepts itself, and saves a PDF in the folder."""
    printer = {"version": 2, "recentDestinations": [{"id": "Save as PDF", "origin": "local", "account": ""}],
               "selectedDestinationId": "Save as PDF", "isHeaderFooterEnabled": False}
    (folder / "profile/Default").mkdir(parents=True)
    (folder / "profile/Default/Preferences").write_text(json.dumps({
        "printing": {"print_preview_sticky_settings": {"appState": json.dumps(printer)}},
        "savefile": {"default_directory": str(folder)},
    }))

    # Chromium expects its two pipes as files 3 and 4.
    (its_requests, requests), (replies, its_replies) = os.pipe(), os.pipe()

    def hand_over_pipes():
        for number, pipe in enumerate([fcntl.fcntl(it, fcntl.F_DUPFD, 5) for it in (its_requests, its_replies)], 3):
            os.dup2(pipe, number)

    flags = ["--ozone-platform=headless", "--kiosk-printing", "--remote-debugging-pipe", "--no-first-run",
             "--disable-gpu", "--disable-background-networking", "--lang=en-US", f"--user-data-dir={folder}/profile"]
    if os.environ.get("STET_NO_BROWSER_SANDBOX"):
        flags.append("--no-sandbox")
    browser = subprocess.Popen([chromium, *flags, "about:blank"], preexec_fn=hand_over_pipes, close_fds=False,
                               start_new_session=True, stderr=subprocess.DEVNULL)
    os.close(its_requests), os.close(its_replies)
    try:
        yield Tab(open(requests, "wb", buffering=0), open(replies, "rb"))
    finally:
        os.killpg(browser.pid, signal.SIGKILL)
        browser.wait()


def text_of(pdf):
    """Returns the text of a PDF that Chromium wrote, in the order that it's drawn, with no spaces."""
    objects = dict(re.findall(rb"(?ms)^(\d+) 0 obj\n(.*?)\nendobj", pdf))

    def stream(owner, key):
        body = objects[re.search(key + rb" (\d+) 0 R", owner)[1]]
        return zlib.decompressobj().decompress(body.split(b"stream\n", 1)[1]).decode("latin-1")

    @functools.cache
    def letters_of(font):
        table, letters = stream(objects[font], b"/ToUnicode").split("endcodespacerange")[1], {}
        for first, last, code in re.findall(r"(?m)^<(\w+)> (?:<(\w+)> )?<(\w+)>$", table):
            for step in range(int(last or first, 16) - int(first, 16) + 1):
                letters[int(first, 16) + step] = (int(code, 16) + step).to_bytes(len(code) // 2, "big").decode("utf-16-be")
        return letters

    text = ""
    for page in [it for it in objects.values() if re.match(rb"<</Type /Page\b", it)]:
        for name, glyphs in re.findall(r"/(F\d+) [\d.]+ Tf|<(\w+)> Tj", stream(page, b"/Contents")):
            if name:
                font = re.search(f"/{name} (\\d+) 0 R".encode(), page)[1]
                width = 4 if b"/Type0" in objects[font] else 2
            for at in range(0, len(glyphs), width):
                text += letters_of(font).get(int(glyphs[at:at + width], 16), "")
    return "".join(text.split())


def printed(chromium, address, is_scrolled):
    with tempfile.TemporaryDirectory(ignore_cleanup_errors=True) as name, open_tab(chromium, pathlib.Path(name)) as tab:
        tab.call("Emulation.setDeviceMetricsOverride", width=1280, height=900, deviceScaleFactor=1, mobile=False)
        tab.call("Page.enable")
        tab.call("Page.addScriptToEvaluateOnNewDocument", source=f"localStorage.application = `{json.dumps(long_form())}`")
        tab.call("Page.navigate", url=address)
        tab.press("Declaration")
        tab.press("Sign and finish")
        time.sleep(0.5)
        tab.run("scrollTo(0, document.body.scrollHeight)" if is_scrolled else "scrollTo(0, 0)")
        time.sleep(0.5)
        tab.press("Print or save as PDF")
        saved = lambda: [pdf for file in pathlib.Path(name).glob("*.pdf") if b"%%EOF" in (pdf := file.read_bytes())]
        return text_of(wait_for("the PDF", saved)[0])


def main():
    chromium = os.environ.get("CHROME_PATH") or shutil.which("chromium")
    if not chromium:
        pathlib.Path(os.environ["SKIP_FILE"]).write_text("It needs Chromium.")
        return

    class Site(http.server.SimpleHTTPRequestHandler):
        def log_message(self, *_):
            pass

    server = http.server.ThreadingHTTPServer(("127.0.0.1", 0), functools.partial(Site, directory=os.environ["SITE"]))
    threading.Thread(target=server.serve_forever, daemon=True).start()

    rows = ["Ann Lee Beneficial owner Control 2/5 40%", *[f"{name} 1/200 0.5%" for name in HOLDERS],
            "Big Bank plc Publicly traded 1/10 10%", "Unexplained 1/20 5%"]
    others = ["Big Bank plc owns 10%", "5% stops at Shop", "1 Quay Street", "Holder 90 (0.5%)", "Al Signer"]
    for is_scrolled in [False, True]:
        text = printed(chromium, f"http://127.0.0.1:{server.server_port}/", is_scrolled)
        if missing := [it for it in rows + others if it.replace(" ", "") not in text]:
            sys.exit(f"With is_scrolled={is_scrolled}, the PDF lacks {len(missing)} parts, from {missing[0]!r} to {missing[-1]!r}.")


main()
