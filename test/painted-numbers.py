#!/usr/bin/env python3
"""Reads the numbers that the built page paints on its canvas, which a page test can't see.

The figures were worked out by hand from field 1. Poppy cuts off the north-west corner at a price of
20, Cornflower cuts off all but a strip of the rest at 19, and the strip is sold last, at 18.
"""
import http.server
import json
import os
import pathlib
import queue
import shutil
import subprocess
import sys
import tempfile
import threading

SITE = pathlib.Path(os.environ["SITE"])
WATCH = pathlib.Path(__file__).with_suffix(".js")
INKS = {"#c43428": "P", "#2c58b2": "C", "#ffffff": "half"}

# Each square of the field, with P before a number in Poppy's color, and C for Cornflower's.
CORNER = """
.   P40 .   .   .   .   .
C20 .   .   .   .   .   .
P40 .   .   .   .   .   .
"""
PATCHWORK = """
.   P40 C18 P18 P19 C38 C38
C20 .   .   P19 P19 P19 P19
P40 P19 .   .   C38 P19 C38
C38 C38 .   .   P19 C38 P19
P19 .   .   C38 C38 C38 C38
.   C38 P19 C38 C38 P19 P19
"""

reports = queue.Queue()


class Site(http.server.SimpleHTTPRequestHandler):
    def __init__(self, *args):
        super().__init__(*args, directory=SITE)

    def do_GET(self):
        if self.path == "/":
            page = (SITE / "index.html").read_text()
            tag = '<script src="watch.js"></script>'
            self.reply("text/html", page.replace("<script", tag + "<script", 1))
        elif self.path == "/watch.js":
            self.reply("text/javascript", WATCH.read_text())
        else:
            super().do_GET()

    def do_POST(self):
        reports.put(json.loads(self.rfile.read(int(self.headers["Content-Length"]))))

    def reply(self, kind, text):
        self.send_response(200)
        self.send_header("Content-Type", f"{kind}; charset=utf-8")
        self.end_headers()
        self.wfile.write(text.encode())

    def log_message(self, *args):
        pass


def painted_frames():
    server = http.server.ThreadingHTTPServer(("127.0.0.1", 0), Site)
    threading.Thread(target=server.serve_forever, daemon=True).start()
    chromium = os.environ.get("CHROME_PATH") or shutil.which("chromium") or "google-chrome"
    with tempfile.TemporaryDirectory(ignore_cleanup_errors=True) as profile:
        # Chromium keeps its sandbox unless whoever runs the tests has told stet to go without.
        flags = ["--no-sandbox"] if os.environ.get("STET_NO_BROWSER_SANDBOX") == "1" else []
        flags += ["--headless", "--disable-background-networking", f"--user-data-dir={profile}"]
        address = f"http://127.0.0.1:{server.server_port}/"
        browser = subprocess.Popen([chromium, *flags, address], stderr=subprocess.DEVNULL)
        try:
            return reports.get(timeout=90)
        except queue.Empty:
            sys.exit("the game wasn't played to its end")
        finally:
            browser.terminate()
            browser.wait()


def read(frame):
    """Each number as (row, column, ink and text). All that's north of the field is row -1."""
    numbers = []
    for it in frame:
        row, column = int((it["y"] - 204) // 100), int((it["x"] - 50) // 100)
        numbers.append((max(row, -1), column, INKS[it["color"]] + it["text"]))
    return sorted(numbers)


def on_map(squares):
    return [
        (row, column, text)
        for row, line in enumerate(squares.strip().splitlines())
        for column, text in enumerate(line.split())
        if text != "."
    ]


# Each half is numbered near its middle.
half_1, half_2 = (1, 0, "half1"), (3, 3, "half2")
expected = {
    "choice": [half_1, half_2],
    "preview": on_map(CORNER) + [half_2],
    "sale": on_map(CORNER) + [(-1, 0, "P+80"), (-1, 6, "C+20")],
    "end": on_map(PATCHWORK),
}

frames = painted_frames()
for moment, numbers in expected.items():
    painted = read(frames[moment])
    if painted != sorted(numbers):
        sys.exit(f"at the {moment}, expected\n{sorted(numbers)}\nbut it painted\n{painted}")
