"""A phone-sized tab in Chromium, for what a scene can't do, which is to read the screen's pixels."""
import base64
import contextlib
import json
import os
import select
import shutil
import struct
import subprocess
import sys
import tempfile
import time
import zlib


class Tab:
    def __init__(self, commands, replies):
        self.commands, self.replies, self.unread, self.count = commands, replies, b"", 0
        self.session = {}
        target = self.send("Target.createTarget", url="about:blank")
        self.session = self.send("Target.attachToTarget", **target, flatten=True)
        phone = {"width": 390, "height": 800, "deviceScaleFactor": 1, "mobile": True}
        self.send("Emulation.setDeviceMetricsOverride", **phone)
        self.send("Emulation.setFocusEmulationEnabled", enabled=True)
        self.send("Network.enable")

    def send(self, method, **params):
        self.count += 1
        command = {"id": self.count, "method": method, "params": params, **self.session}
        self.commands.write(json.dumps(command).encode() + b"\0")
        while True:
            while b"\0" not in self.unread:
                if not select.select([self.replies], [], [], 60)[0]:
                    sys.exit(f"Chromium didn't answer {method}.")
                self.unread += self.replies.read(1 << 16) or sys.exit("Chromium has stopped.")
            message, self.unread = self.unread.split(b"\0", 1)
            reply = json.loads(message)
            if reply.get("id") == self.count:
                return reply["result"] if "result" in reply else sys.exit(f"{method}: {reply}")

    def run(self, script):
        return self.send("Runtime.evaluate", expression=script, returnByValue=True)["result"].get("value")

    def until(self, script):
        for _ in range(600):
            if value := self.run(script):
                return value
            time.sleep(0.1)
        sys.exit(f"Gave up on {script}. The page shows:\n{self.run('document.body.innerText')}")

    def wait_for(self, text):
        self.until(f"document.body.innerText.includes({json.dumps(text)})")

    def click(self, label):
        """Waits for a button that has this text and isn't covered, and presses it."""
        time.sleep(0.8)  # The page drops a press that comes too soon after a change.
        spot = self.until(f"""[...document.querySelectorAll("button")].flatMap(button => {{
          const box = button.getBoundingClientRect()
          const x = box.x + box.width / 2, y = box.y + box.height / 2
          const is_on_top = button.contains(document.elementFromPoint(x, y))
          return is_on_top && button.innerText.trim() == {json.dumps(label)} ? [{{ x, y }}] : []
        }})[0]""")
        for step in ["mousePressed", "mouseReleased"]:
            self.send("Input.dispatchMouseEvent", type=step, button="left", clickCount=1, **spot)

    def screenshot(self):
        time.sleep(0.4)  # for a dialog to fade in
        return base64.b64decode(self.send("Page.captureScreenshot", optimizeForSpeed=True)["data"])


@contextlib.contextmanager
def open_tab():
    named = os.environ.get("CHROME") or os.environ.get("CHROME_PATH")
    found = filter(shutil.which, ["chromium", "chromium-browser", "google-chrome"])
    program = named or next(found, None) or sys.exit("Chromium wasn't found.")
    with tempfile.TemporaryDirectory(ignore_cleanup_errors=True) as profile:
        # It reads commands from file 3, and answers on file 4. It opens only our own page.
        flags = ["--headless", "--no-sandbox", "--remote-debugging-pipe", f"--user-data-dir={profile}"]
        process = subprocess.Popen(
            ["sh", "-c", 'exec "$@" 3<&0 4>&1 >/dev/null 2>&1', "sh", program, *flags],
            stdin=subprocess.PIPE, stdout=subprocess.PIPE, bufsize=0,
        )
        try:
            yield Tab(process.stdin, process.stdout)
        finally:
            process.terminate()
            process.wait()


def pixels(png):
    """Each pixel's red, green and blue."""
    width, height, _, kind = struct.unpack(">IIBB", png[16:26])
    size, packed, at = {2: 3, 6: 4}[kind], b"", 8
    while at < len(png):
        length, name = struct.unpack(">I4s", png[at:at + 8])
        packed += png[at + 8:at + 8 + length] if name == b"IDAT" else b""
        at += length + 12

    data, stride, found = zlib.decompress(packed), width * size + 1, []
    above = bytes(stride + size)
    for y in range(height):
        method, row = data[y * stride], bytearray(size) + data[y * stride + 1:(y + 1) * stride]
        for i in range(size, len(row)):
            row[i] = (row[i] + predicted(method, row[i - size], above[i], above[i - size])) % 256
        found += zip(row[size::size], row[size + 1::size], row[size + 2::size])
        above = row
    return found


def predicted(method, left, up, corner):
    if method < 4:
        return (0, left, up, (left + up) // 2)[method]
    return min(left, up, corner, key=lambda near: abs(left + up - corner - near))
