"""Opens the built server's screens in Chromium, and reads each line in the order that it's drawn."""
import contextlib
import fcntl
import itertools
import json
import os
import pathlib
import shutil
import subprocess
import sys
import tempfile
import time

from support.built_server import PORT

SITE = f"http://127.0.0.1:{PORT}"

# For each line on the screen, its characters in the page's order and from left to right.
READ_LINES = r"""(() => {
  const lines = [], range = document.createRange();
  const texts = document.createTreeWalker(document.body, NodeFilter.SHOW_TEXT);
  for (let node; (node = texts.nextNode()); ) {
    let block = node.parentElement;
    while (["inline", "contents"].includes(getComputedStyle(block).display)) block = block.parentElement;
    for (const found of node.data.matchAll(/[^\s\p{Cf}]/gu)) {
      range.setStart(node, found.index);
      range.setEnd(node, found.index + found[0].length);
      const box = range.getBoundingClientRect(), y = box.top + box.height / 2;
      if (!box.height) continue;
      const line = lines.at(-1), drawn = { text: found[0], x: box.left + box.width / 2 };
      if (line?.block === block && Math.abs(line.y - y) < box.height / 2) line.drawn.push(drawn);
      else lines.push({ block, y, drawn: [drawn] });
    }
  }
  const join = drawn => drawn.map(it => it.text).join("");
  return lines.map(({ drawn }) => [join(drawn), join(drawn.toSorted((a, b) => a.x - b.x))]);
})()"""


class Browser:
    def __init__(self, commands, replies):
        self.commands, self.replies, self.unread = commands, replies, b""
        self.ids, self.session = itertools.count(1), {}
        target = self.ask("Target.createTarget", url="about:blank")["targetId"]
        self.session = {"sessionId": self.ask("Target.attachToTarget", targetId=target, flatten=True)["sessionId"]}
        self.ask("Page.enable")

    def ask(self, method, **params):
        command = {"id": next(self.ids), "method": method, "params": params} | self.session
        os.write(self.commands, json.dumps(command).encode() + b"\0")
        while True:
            while b"\0" not in self.unread:
                more = os.read(self.replies, 1 << 16)
                assert more, "Chromium has stopped."
                self.unread += more
            message, self.unread = self.unread.split(b"\0", 1)
            reply = json.loads(message)
            if reply.get("id") == command["id"]:
                assert "error" not in reply, reply
                return reply["result"]

    def evaluate(self, expression):
        reply = self.ask("Runtime.evaluate", expression=expression, returnByValue=True)
        assert "exceptionDetails" not in reply, reply
        return reply["result"].get("value")

    def sign_in_as(self, client):
        name, value = client.headers["cookie"].split("=", 1)
        self.ask("Network.setCookie", name=name, value=value, url=SITE, secure=name.startswith("__"))

    def resize(self, width):
        self.ask("Emulation.setDeviceMetricsOverride", width=width, height=900, deviceScaleFactor=1, mobile=False)

    def visit(self, path):
        self.ask("Page.navigate", url=SITE + path)
        # The server's first draw is thrown away if the reader's language differs, so wait for the page's own.
        self.wait_for("body:not(:has(#first-draw)) main h1")

    def wait_for(self, selector):
        for _ in range(600):
            if self.evaluate(f"document.readyState == 'complete' && !!document.querySelector({json.dumps(selector)})"):
                return
            time.sleep(0.05)
        raise TimeoutError(f"The page never showed {selector}.")

    def lines(self):
        """Each line as it's written and as it's drawn, with no spaces or invisible marks."""
        return self.evaluate(READ_LINES)


@contextlib.contextmanager
def new_browser():
    """Skips the script if this machine has no Chromium."""
    program = os.environ.get("CHROME_PATH") or shutil.which("chromium") or shutil.which("google-chrome")
    if not program:
        pathlib.Path(os.environ["SKIP_FILE"]).write_text("Chromium wasn't found.")
        sys.exit(0)

    (its_commands, commands), (replies, its_replies) = os.pipe(), os.pipe()

    def connect():
        """Chromium reads its commands from file 3, and replies on file 4."""
        for number, end in enumerate([fcntl.fcntl(it, fcntl.F_DUPFD, 5) for it in (its_commands, its_replies)], 3):
            os.dup2(end, number)

    with tempfile.TemporaryDirectory(ignore_cleanup_errors=True) as profile:
        # It only opens our own page, and its sandbox doesn't start in a container.
        flags = ["--headless", "--no-sandbox", "--disable-background-networking", "--remote-debugging-pipe"]
        chromium = subprocess.Popen(
            [program, *flags, f"--user-data-dir={profile}"], preexec_fn=connect, close_fds=False, stderr=subprocess.DEVNULL
        )
        os.close(its_commands)
        os.close(its_replies)
        try:
            yield Browser(commands, replies)
        finally:
            chromium.terminate()
            chromium.wait()
