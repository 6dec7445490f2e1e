"""Opens the built page in Chromium, with a test's own JavaScript running ahead of the page's."""
import http.server
import json
import os
import pathlib
import queue
import shutil
import subprocess
import sys
import tempfile
import threading

SITE = pathlib.Path(os.environ["SITE"])


class Site(http.server.SimpleHTTPRequestHandler):
    def __init__(self, *args):
        super().__init__(*args, directory=SITE)

    def do_GET(self):
        if self.path == "/":
            page = (SITE / "index.html").read_text()
            tag = '<script src="watch.js"></script>'
            self.reply("text/html", page.replace("<script", tag + "<script", 1))
        elif self.path == "/watch.js":
            self.reply("text/javascript", self.server.watch)
        else:
            super().do_GET()

    def do_POST(self):
        self.server.reports.put(json.loads(self.rfile.read(int(self.headers["Content-Length"]))))

    def reply(self, kind, text):
        self.send_response(200)
        self.send_header("Content-Type", f"{kind}; charset=utf-8")
        self.end_headers()
        self.wfile.write(text.encode())

    def log_message(self, *args):
        pass


def javascript_beside(script):
    return pathlib.Path(script).with_suffix(".js").read_text()


def report_for(script, *more_flags):
    """Runs built_page.js and the .js file that has the script's name, and returns its report."""
    server = http.server.ThreadingHTTPServer(("127.0.0.1", 0), Site)
    server.watch = javascript_beside(__file__) + javascript_beside(script)
    server.reports = queue.Queue()
    threading.Thread(target=server.serve_forever, daemon=True).start()
    chromium = os.environ.get("CHROME_PATH") or shutil.which("chromium") or "google-chrome"
    with tempfile.TemporaryDirectory(ignore_cleanup_errors=True) as profile:
        # Chromium keeps its sandbox unless whoever runs the tests has told stet to go without.
        flags = ["--no-sandbox"] if os.environ.get("STET_NO_BROWSER_SANDBOX") == "1" else []
        flags += ["--headless", "--disable-background-networking", f"--user-data-dir={profile}"]
        address = f"http://127.0.0.1:{server.server_port}/"
        command = [chromium, *flags, *more_flags, address]
        browser = subprocess.Popen(command, stderr=subprocess.DEVNULL)
        try:
            return server.reports.get(timeout=90)
        except queue.Empty:
            sys.exit("the page never sent its report")
        finally:
            browser.terminate()
            browser.wait()
