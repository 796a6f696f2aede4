"""Just enough of a Chromium driver to time a page on the real clock, which a scene doesn't have."""
import fcntl
import json
import os
import shutil
import subprocess
import tempfile
import time


class Chromium:
    def __enter__(self):
        program = os.environ.get("CHROME") or os.environ.get("CHROME_PATH") or "chromium"
        (its_input, requests), (replies, its_output) = os.pipe(), os.pipe()

        def connect():  # Chromium reads descriptor 3, and writes to 4.
            ends = [fcntl.fcntl(end, fcntl.F_DUPFD, 5) for end in (its_input, its_output)]
            os.dup2(ends[0], 3)
            os.dup2(ends[1], 4)

        self.profile = tempfile.mkdtemp()
        flags = ["--headless", "--no-sandbox", "--remote-debugging-pipe", "--window-size=1280,800"]
        self.process = subprocess.Popen(
            [program, *flags, f"--user-data-dir={self.profile}"],
            preexec_fn=connect,
            close_fds=False,
            stderr=subprocess.DEVNULL,
        )
        os.close(its_input)
        os.close(its_output)
        self.requests, self.replies, self.unread, self.sent, self.session = requests, replies, b"", 0, {}
        tab = self.send("Target.createTarget", url="about:blank")["targetId"]
        self.session = self.send("Target.attachToTarget", targetId=tab, flatten=True)
        return self

    def __exit__(self, *_):
        self.process.terminate()
        self.process.wait()
        shutil.rmtree(self.profile, ignore_errors=True)

    def send(self, method, **params):
        self.sent += 1
        request = {"id": self.sent, "method": method, "params": params} | self.session
        os.write(self.requests, json.dumps(request).encode() + b"\0")
        while True:
            while b"\0" not in self.unread:
                more = os.read(self.replies, 1 << 20)
                assert more, "Chromium has stopped."
                self.unread += more
            message, self.unread = self.unread.split(b"\0", 1)
            if (reply := json.loads(message)).get("id") == self.sent:
                return reply["result"]

    def evaluate(self, script):
        return self.send("Runtime.evaluate", expression=script, awaitPromise=True)["result"].get("value")

    def wait_for(self, condition):
        """Returns once the condition is true, and a frame has been drawn since."""
        deadline = time.monotonic() + 60
        while not self.evaluate(f"Boolean({condition})"):
            assert time.monotonic() < deadline, f"The page never had {condition}."
            time.sleep(0.02)
        self.evaluate("new Promise(done => requestAnimationFrame(() => setTimeout(done)))")
