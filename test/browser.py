"""Shows a chart in Chromium, for the scripts that check what a director would see."""
import base64
import fcntl
import json
import os
import shutil
import subprocess
import sys
from pathlib import Path


class Browser:
    """Talks to a headless Chromium through its DevTools pipe. Without one, the script is skipped."""

    def __enter__(self):
        if not shutil.which("chromium"):
            Path(os.environ["SKIP_FILE"]).write_text("Chromium isn't installed")
            sys.exit()

        its_input, commands = os.pipe()
        answers, its_output = os.pipe()

        # Chromium reads descriptor 3 and writes 4, and either may be one of the ends above.
        def connect():
            ends = [fcntl.fcntl(end, fcntl.F_DUPFD_CLOEXEC, 5) for end in (its_input, its_output)]
            os.dup2(ends[0], 3)
            os.dup2(ends[1], 4)

        options = ["--headless", "--no-sandbox", "--remote-debugging-pipe", f"--user-data-dir={Path.cwd()}/profile"]
        self.process = subprocess.Popen(
            ["chromium", *options], preexec_fn=connect, close_fds=False, stderr=subprocess.DEVNULL
        )
        os.close(its_input)
        os.close(its_output)
        self.commands, self.answers, self.unread, self.session = open(commands, "wb"), answers, b"", {}
        tab = self.call("Target.createTarget", url="about:blank")
        self.session = self.call("Target.attachToTarget", flatten=True, **tab)
        self.call("Page.enable")
        return self

    def __exit__(self, *_):
        self.commands.close()
        self.process.wait()

    def send(self, method, **params):
        self.commands.write(json.dumps({"id": 1, "method": method, "params": params, **self.session}).encode() + b"\0")
        self.commands.flush()

    def receive(self):
        while b"\0" not in self.unread:
            self.unread += os.read(self.answers, 1 << 20) or sys.exit("Chromium stopped")

        message, self.unread = self.unread.split(b"\0", 1)
        return json.loads(message)

    def call(self, method, **params):
        self.send(method, **params)
        while "id" not in (message := self.receive()):
            pass

        return message["result"]

    def show(self, play, *options):
        """Opens the chart that $PROGRAM draws for a play."""
        run = subprocess.run([os.environ["PROGRAM"], "-", *options], input=play.encode(), capture_output=True)
        assert run.returncode <= 1, run.stderr
        Path("chart.svg").write_bytes(run.stdout)
        self.call("Page.navigate", url=Path("chart.svg").resolve().as_uri())
        self.evaluate("new Promise(done => document.readyState == 'complete' ? done(0) : onload = () => done(0))")

    def evaluate(self, script):
        return self.call("Runtime.evaluate", expression=script, returnByValue=True, awaitPromise=True)["result"]["value"]

    def print(self, paper):
        """Returns a PDF on paper of this size in inches, with the settings that a user starts with."""
        pdf = self.call("Page.printToPDF", paperWidth=paper[0], paperHeight=paper[1], preferCSSPageSize=True)
        return base64.b64decode(pdf["data"])
