"""Runs the built page in Chromium, on a real clock, for the scripts in this folder."""
import fcntl
import functools
import http.server
import json
import os
import shutil
import subprocess
import sys
import tempfile
import threading


class Page:
    """Drives one tab by the DevTools protocol, which Chromium speaks on descriptors 3 and 4."""

    def __init__(self, chromium, folder, site):
        self.folder, self.site, self.session, self.sent, self.unread = folder, site, None, 0, b""
        (commands, self.writer), (self.reader, replies) = os.pipe(), os.pipe()

        def connect():
            spare = [fcntl.fcntl(end, fcntl.F_DUPFD, 10) for end in (commands, replies)]
            os.dup2(spare[0], 3)
            os.dup2(spare[1], 4)

        flags = ["--headless", "--no-sandbox", "--remote-debugging-pipe", "--window-size=1400,1200"]
        self.process = subprocess.Popen(
            [chromium, *flags, f"--user-data-dir={folder}/profile"],
            preexec_fn=connect, close_fds=False, stderr=subprocess.DEVNULL,
        )
        os.close(commands)
        os.close(replies)
        target = self.call("Target.createTarget", url="about:blank")
        self.session = self.call("Target.attachToTarget", flatten=True, **target)["sessionId"]

    def call(self, method, **params):
        self.sent += 1
        session = {"sessionId": self.session} if self.session else {}
        command = {"id": self.sent, "method": method, "params": params, **session}
        os.write(self.writer, json.dumps(command).encode() + b"\0")
        while True:
            while b"\0" not in self.unread:
                self.unread += os.read(self.reader, 1 << 16) or sys.exit("Chromium has stopped")
            message, self.unread = self.unread.split(b"\0", 1)
            reply = json.loads(message)
            if reply.get("id") == self.sent:
                return reply["result"] if "result" in reply else sys.exit(str(reply))

    def run(self, code, by_value=True):
        reply = self.call("Runtime.evaluate", expression=code, awaitPromise=True, returnByValue=by_value)
        assert "exceptionDetails" not in reply, (code, reply)
        return reply["result"].get("value" if by_value else "objectId")

    def texts(self, selector):
        return self.run(f"[...document.querySelectorAll({selector!r})].map(it => it.textContent)")

    def wait_for(self, condition):
        frame = "await new Promise(requestAnimationFrame)"
        self.run(f"(async () => {{ while (!({condition})) {frame}; {frame}; {frame}; {frame} }})()")


class Quiet(http.server.SimpleHTTPRequestHandler):
    def log_message(self, *_):
        pass


def with_page(work, kind=Page):
    """Serves the site in $SITE, and calls `work` with a tab of this kind."""
    names = [os.environ.get("CHROME"), os.environ.get("CHROME_PATH"), "chromium", "google-chrome"]
    chromium = next(filter(None, (name and shutil.which(name) for name in names)), None)
    assert chromium, "Chromium isn't on the PATH"
    handler = functools.partial(Quiet, directory=os.environ["SITE"])
    server = http.server.ThreadingHTTPServer(("127.0.0.1", 0), handler)
    with tempfile.TemporaryDirectory(ignore_cleanup_errors=True) as folder:
        page = kind(chromium, folder, f"http://127.0.0.1:{server.server_port}")
        threading.Thread(target=server.serve_forever, daemon=True).start()
        watchdog = threading.Timer(600, page.process.kill)
        watchdog.start()
        try:
            work(page)
        finally:
            watchdog.cancel()
            page.process.terminate()
            page.process.wait()
