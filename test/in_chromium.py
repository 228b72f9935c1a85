#!/usr/bin/env python3
"""Checks in Chromium what a page's test can't see: the sheets that a list is printed on, and the
order in which a line's letters are drawn.
"""
import base64
import contextlib
import json
import os
import re
import shutil
import subprocess
import tempfile
import time
import zlib

from workshop import OAK, URL, call, cookies, running_server

PIECE_HEADINGS = "Piece Wood and section Length Needed Cut"
RACK_HEADINGS = "Board Wood Section Length To scale Kept for Where"


class Tab:
    """Drives Chromium by its DevTools protocol, which it speaks on file descriptors 3 and 4."""

    def __init__(self, chromium, profile):
        flags = ["--headless", "--remote-debugging-pipe", "--window-size=1280,900"]
        flags += ["--no-proxy-server", "--disable-background-networking", f"--user-data-dir={profile}"]
        flags.append("--accept-lang=en-GB")  # A date then begins with a number.
        if os.environ.get("STET_NO_BROWSER_SANDBOX"):
            flags.append("--no-sandbox")
        command = ["sh", "-c", 'exec "$@" 3<&0 4>&1 >/dev/null 2>&1', "sh", chromium, *flags]
        self.process = subprocess.Popen(command, stdin=subprocess.PIPE, stdout=subprocess.PIPE)
        self.unread, self.session = bytearray(), {}
        target = self.send("Target.createTarget", url="about:blank")
        self.session = self.send("Target.attachToTarget", **target, flatten=True)

    def send(self, method, **params):
        request = {"id": 1, "method": method, "params": params, **self.session}
        self.process.stdin.write(json.dumps(request).encode() + b"\0")
        self.process.stdin.flush()
        while True:
            while b"\0" not in self.unread:
                received = self.process.stdout.read1()
                assert received, "Chromium has stopped."
                self.unread += received
            message, self.unread = self.unread.split(b"\0", 1)
            if "id" in (reply := json.loads(message)):
                assert "result" in reply, reply
                return reply["result"]

    def run(self, script):
        reply = self.send("Runtime.evaluate", expression=script, awaitPromise=True, returnByValue=True)
        assert "exceptionDetails" not in reply, reply
        return reply["result"].get("value")

    def visit(self, path):
        self.send("Page.navigate", url=URL + path)
        self.wait_for(f"location.href.endsWith('{path}') && document.readyState == 'complete'")

    def wait_for(self, script):
        for _ in range(300):
            if answer := self.run(script):
                return answer
            time.sleep(0.1)
        raise SystemExit(f"This never became true: {script}")

    def close(self):
        self.process.stdin.close()
        self.process.wait()


def share_session(tab):
    for cookie in cookies.cookiejar:
        session = {"name": cookie.name, "value": cookie.value, "secure": cookie.secure}
        tab.send("Network.setCookie", url=URL, **session)


def sheets(tab):
    """Prints the page as the browser's menu would, and returns each sheet's text, without spaces."""
    pdf = base64.b64decode(tab.send("Page.printToPDF")["data"])
    objects = dict(re.findall(rb"(?ms)^(\d+) 0 obj\n(.*?)\nendobj$", pdf))

    def stream(owner, key):
        found = objects[re.search(rb"/%s (\d+) 0 R" % key, owner)[1]]
        header, body = found.split(b"stream\n", 1)
        return (zlib.decompress(body) if b"/FlateDecode" in header else body).decode("latin-1")

    def letters_of(font):
        letters = {}
        lines = stream(font, b"ToUnicode").split("endcodespacerange")[1]
        for first, last, code in re.findall(r"(?m)^<(\w+)> (?:<(\w+)> )?<(\w{4})>$", lines):
            for i, glyph in enumerate(range(int(first, 16), int(last or first, 16) + 1)):
                letters[f"{glyph:04X}"] = chr(int(code, 16) + i)
        return letters

    def text_of(page):
        used = re.findall(rb"/(F\d+) (\d+) 0 R", page)
        fonts = {name.decode(): letters_of(objects[number]) for name, number in used}
        text = ""
        for font, glyphs in re.findall(r"/(F\d+) [\d.]+ Tf|<(\w+)> Tj", stream(page, b"Contents")):
            if font:
                letters = fonts[font]
            text += "".join(letters.get(glyph, "?") for glyph in re.findall("....", glyphs))
        return text.replace(" ", "")

    return [text_of(found) for found in objects.values() if found.startswith(b"<</Type /Page\n")]


def check_sheets(tab, path, headings, rows):
    tab.visit(path)
    for _ in range(100):  # The page's script may still be loading.
        if "Printitagain" not in (printed := sheets(tab))[0]:
            break
        time.sleep(0.2)
    headings = headings.replace(" ", "")
    assert len(printed) > 1 and all(headings in sheet for sheet in printed), printed
    assert "".join(sheet.split(headings)[1] for sheet in printed) == "".join(rows).replace(" ", "")


def check_pieces(tab):
    job = call("jobs/add", details={"name": "Nave", "due": None})
    lines = [("W" * 80, 3600)] + [("Rail", 500 + i) for i in range(1999)]
    for name, length in lines:
        order = {"name": name, "stock": OAK, "length": length, "quantity": 1, "is_seat": False}
        call("parts/add", job=job, order=order)
    rows = [f"{name} Oak 32 × 280 {length} mm 1 0" for name, length in lines]
    check_sheets(tab, f"/jobs/{job}?tab=pieces", PIECE_HEADINGS, rows)

    # What the Print button prints has to be there by the time that it calls the browser.
    tab.run("window.print = () => { window.rows = document.querySelectorAll('.paper tbody tr') }")
    tab.run("[...document.querySelectorAll('button')].find(it => it.innerText == 'Print').click()")
    assert tab.wait_for("window.rows?.length") == len(rows)


def check_rack(tab):
    place = "W" * 40
    for _ in range(20):
        delivery = {"stock": OAK, "lengths": "100x2400", "place": place, "is_reserved": False}
        call("rack/add", delivery=delivery)
    boards = sorted(call("rack/boards"), key=lambda board: -board["length"])
    rows = ["B{number} Oak 32 × 280 {length} mm {place}".format(**board) for board in boards]
    check_sheets(tab, "/", RACK_HEADINGS, rows)


def left_to_right(tab, selector):
    """Returns the letters that show in a line of the page, in the order that they're drawn."""
    drawn = tab.run("""{
      const texts = document.createTreeWalker(document.querySelector('%s'), NodeFilter.SHOW_TEXT)
      const drawn = [], range = new Range()
      while (texts.nextNode()) {
        for (let at = 0; at < texts.currentNode.length; at++) {
          range.setStart(texts.currentNode, at)
          range.setEnd(texts.currentNode, at + 1)
          const box = range.getBoundingClientRect()
          if (box.width > 1) drawn.push([box.x + box.width / 2, range.toString()])
        }
      }
      drawn
    }""" % selector)
    return "".join(letter for _, letter in sorted(drawn))


def check_order_of_letters(tab):
    leg, joiner = "רגל", "محمد"
    call("rack/add", delivery={"stock": OAK, "lengths": "2400", "place": "", "is_reserved": False})
    job = call("jobs/add", details={"name": "Nave", "due": None})
    order = {"name": leg, "stock": OAK, "length": 400, "quantity": 3, "is_seat": False}
    call("parts/add", job=job, order=order)

    # The others try to end what the name is wrapped in, or begin something that they never end.
    for name in [leg, f"\u2069{leg}", f"{leg}\u2067", f"\u2069\u202e{leg}", "\u202b" * 70 + leg]:
        [part] = call("parts/of_job", job=job)
        change = {"was": part["order"], "now": {**order, "name": name}}
        call("parts/update", id=part["id"], change=change)
        tab.visit(f"/jobs/{job}")
        line = left_to_right(tab, ".yield")
        assert line == f"3 × {leg[::-1]} 400. 1191 mm goes back on the rack.", ascii((name, line))

    call("account/rename", name={"was": "Foreman", "now": joiner})
    call("sawing/take_board", seen=call("plans/of_job", job=job)["cuts"][0]["cut"])
    call("sawing/confirm", ticket_id=call("sawing/mine")["id"])
    tab.visit(f"/jobs/{job}?tab=done")
    date = tab.run("document.querySelector('.made small').textContent").split(" · ")[-1]
    line = left_to_right(tab, ".made small")
    assert line == f"B1 · {joiner[::-1]} · {date}", ascii(line)


chromium = os.environ.get("CHROME_PATH") or shutil.which("chromium")
if not chromium:
    with open(os.environ["SKIP_FILE"], "w") as reason:
        reason.write("Chromium isn't installed.")
    raise SystemExit

with running_server(), tempfile.TemporaryDirectory(ignore_cleanup_errors=True) as profile:
    with contextlib.closing(Tab(chromium, profile)) as tab:
        share_session(tab)
        check_order_of_letters(tab)
        check_pieces(tab)
        check_rack(tab)
