#!/usr/bin/env python3
"""Runs the tests in listening/ on the built site, in Chromium.

`stet test --scripts` runs this. To run it alone:

    stet build --dev && SITE=site/tmp/site test/listen.py
"""
import http.server
import json
import os
import queue
import shutil
import signal
import subprocess
import sys
import tempfile
import threading

TEST_FOLDER = os.path.dirname(os.path.abspath(__file__))
TIME_LIMIT_SECONDS = 300

reports = queue.Queue()


class Handler(http.server.SimpleHTTPRequestHandler):
    """Serves the site with the tests beside it, and takes their report."""

    def translate_path(self, path):
        self.directory = TEST_FOLDER if path.startswith("/listening/") else os.environ["SITE"]
        return super().translate_path(path)

    def do_POST(self):
        report = json.loads(self.rfile.read(int(self.headers["Content-Length"])))
        self.send_response(204)
        self.end_headers()
        reports.put(report)

    def log_message(self, *_):
        pass


def start_chromium(address, profile):
    names = [os.environ.get("CHROME_PATH", "chromium"), "chromium-browser", "google-chrome"]
    program = next(filter(shutil.which, names), None) or sys.exit("Chromium isn't on the PATH.")
    flags = ["--headless", "--disable-background-networking", "--disable-dev-shm-usage"]
    if os.environ.get("STET_NO_BROWSER_SANDBOX") == "1":
        flags.append("--no-sandbox")

    return subprocess.Popen(
        [program, *flags, f"--user-data-dir={profile}", address],
        stdout=subprocess.DEVNULL,
        stderr=subprocess.DEVNULL,
        start_new_session=True,
    )


def run_tests():
    server = http.server.ThreadingHTTPServer(("127.0.0.1", 0), Handler)
    threading.Thread(target=server.serve_forever, daemon=True).start()
    with tempfile.TemporaryDirectory(ignore_cleanup_errors=True) as profile:
        chromium = start_chromium(f"http://127.0.0.1:{server.server_port}/listening/", profile)
        try:
            return reports.get(timeout=TIME_LIMIT_SECONDS)
        except queue.Empty:
            sys.exit(f"The tests never reported. Chromium's exit code is {chromium.poll()}.")
        finally:
            if chromium.poll() is None:
                os.killpg(chromium.pid, signal.SIGKILL)
                chromium.wait()


results = run_tests()
for title, failure in results:
    print(f"FAILED: {title}: {failure}" if failure else f"passed: {title}")

sys.exit(0 if results and not any(failure for _, failure in results) else 1)
