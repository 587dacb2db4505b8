#!/usr/bin/env python3
"""In every theme, a peek draws something on just the seats that fit, which stands out by its
lightness and not by its hue. A scene can't force a browser's colors, or read its pixels."""
import json
import os
import shutil
import subprocess

from built_server import URL, Account, running_server

# Given a picture of the window, this returns the luminance of each pixel of each seat.
READ_SEATS = """async png => {
  const bytes = Uint8Array.from(atob(png), it => it.charCodeAt(0));
  const canvas = new OffscreenCanvas(innerWidth, innerHeight).getContext("2d");
  canvas.drawImage(await createImageBitmap(new Blob([bytes])), 0, 0);
  const linear = value => (value / 255) ** 2.2;
  return [...document.querySelectorAll(".seat")].map(seat => {
    const { x, y, width, height } = seat.getBoundingClientRect();
    const { data } = canvas.getImageData(Math.round(x), Math.round(y), width, height);
    return Array.from({ length: data.length / 4 }, (_, i) =>
      0.21 * linear(data[4 * i]) + 0.72 * linear(data[4 * i + 1]) + 0.07 * linear(data[4 * i + 2]));
  });
}"""

# The ticket's height changes with a peek, so it's lifted out to keep the bus still. A seat's label
# is hidden, so that moving it can't pass for a mark.
HOLD_STILL = """() => {
  Object.assign(document.querySelector(".ticket").style, { position: "fixed", top: "100%" });
  for (const label of document.querySelectorAll(".seat > :first-child")) label.style.opacity = 0;
}"""

# This returns false until the page's script has come and has turned the ticket.
TURN_TICKET = """async is_face_up => {
  const has_turned = () => !!document.querySelector(".notebook") == is_face_up;
  if (!has_turned()) document.querySelector(".ticket button")?.click();
  await new Promise(done => setTimeout(done, 600));
  await Promise.all(document.getAnimations().map(it => it.finish()));
  return has_turned();
}"""


class Chromium:
    """One tab, driven by the DevTools protocol over a pair of pipes."""

    def __enter__(self):
        program = os.environ.get("CHROME") or os.environ.get("CHROME_PATH") or shutil.which("chromium")
        flags = "--headless --no-sandbox --no-proxy-server --remote-debugging-pipe"
        command = f'exec "$0" {flags} --user-data-dir="$PWD/profile" 3<&0 4>&1 >/dev/null 2>&1'
        pipe = subprocess.PIPE
        self.process = subprocess.Popen(["sh", "-c", command, program], stdin=pipe, stdout=pipe)
        self.unread, self.session = b"", {}
        target = self.send("Target.createTarget", url="about:blank")
        self.session = self.send("Target.attachToTarget", flatten=True, **target)
        return self

    def __exit__(self, *_):
        self.process.terminate()
        self.process.wait()

    def send(self, method, **params):
        request = {"id": 1, "method": method, "params": params, **self.session}
        self.process.stdin.write(json.dumps(request).encode() + b"\0")
        self.process.stdin.flush()
        while True:
            while b"\0" not in self.unread:
                more = self.process.stdout.read1()
                assert more, "Chromium has stopped."
                self.unread += more
            message, self.unread = self.unread.split(b"\0", 1)
            reply = json.loads(message)
            if "id" in reply:
                assert "error" not in reply, reply
                return reply["result"]

    def run(self, function, *arguments):
        expression = f"({function})(...{json.dumps(arguments)})"
        reply = self.send("Runtime.evaluate", expression=expression, awaitPromise=True, returnByValue=True)
        assert "exceptionDetails" not in reply, reply
        return reply["result"].get("value")


def turn_ticket(tab, is_face_up):
    assert any(tab.run(TURN_TICKET, is_face_up) for _ in range(100)), "The ticket didn't turn."


def read_seats(tab, is_face_up):
    turn_ticket(tab, is_face_up)
    return tab.run(READ_SEATS, tab.send("Page.captureScreenshot")["data"])


def stands_out(before, after):
    """Whether at least 30 pixels have changed by a contrast of 3 to 1."""
    return sum(max(pair) + 0.05 >= 3 * (min(pair) + 0.05) for pair in zip(before, after)) >= 30


def seats_that_fit(view):
    me, [reading] = view["me"]["seat"], view["secrets"]["readings"]
    steps = [abs(row - me["row"]) + abs(column - me["column"]) for row in range(5) for column in range(4)]
    return [max(0, 4 - it) == reading for it in steps]


with running_server(), Chromium() as tab:
    people = [Account("Ann"), Account("Bo")]
    code = people[0].call("boarding/host")
    people[1].call("boarding/board", code=code)
    for _ in range(8):
        people[0].call("boarding/add_regular", code=code)
    people[0].call("boarding/depart", code=code)
    views = [(it, it.call("rides/show", code=code)) for it in people]
    innocent, view = next(it for it in views if not it[1]["secrets"].get("durian"))

    for cookie in innocent.cookies:
        tab.send("Network.setCookie", name=cookie.name, value=cookie.value, url=URL)
    tab.send("Emulation.setDeviceMetricsOverride", width=360, height=900, deviceScaleFactor=1, mobile=False)
    tab.send("Page.navigate", url=f"{URL}/rides/{code}")
    turn_ticket(tab, True)
    tab.run(HOLD_STILL)

    for scheme in ("light", "dark"):
        for forced in ("none", "active"):
            theme = {"prefers-color-scheme": scheme, "forced-colors": forced}
            tab.send("Emulation.setEmulatedMedia", features=[{"name": k, "value": v} for k, v in theme.items()])
            marked = list(map(stands_out, read_seats(tab, False), read_seats(tab, True)))
            assert marked == seats_that_fit(view), f"{sum(marked)} seats stand out with {theme}."
