#!/usr/bin/env python3
"""Plays an SVG in Chromium, compares it with the frames, and measures the pictures per second.

    PROGRAM=$PWD/tmp/main slow/browser.py
"""
import base64, fcntl, json, os, struct, subprocess, tempfile, time, zlib

WIDTH, HEIGHT = 960, 720


class Browser:
    def __init__(self, profile):
        (their_input, self.output), (self.input, their_output) = os.pipe(), os.pipe()

        def use_pipes():
            ends = [fcntl.fcntl(end, fcntl.F_DUPFD, 20) for end in (their_input, their_output)]
            os.dup2(ends[0], 3)
            os.dup2(ends[1], 4)

        options = ["--headless", "--no-sandbox", "--hide-scrollbars", "--remote-debugging-pipe"]
        self.process = subprocess.Popen(["chromium", *options, f"--user-data-dir={profile}"],
                                        preexec_fn=use_pipes, close_fds=False, stderr=subprocess.DEVNULL)
        os.close(their_input)
        os.close(their_output)
        self.unread, self.events, self.session = b"", [], {}
        target = self.call("Target.createTarget", url="about:blank")
        self.session = self.call("Target.attachToTarget", flatten=True, **target)
        self.call("Page.enable")
        self.call("Emulation.setDeviceMetricsOverride", width=WIDTH, height=HEIGHT,
                  deviceScaleFactor=1, mobile=False)

    def wait_for(self, is_wanted):
        while True:
            while b"\0" not in self.unread:
                more = os.read(self.input, 1 << 22)
                assert more, "Chromium has stopped"
                self.unread += more
            text, self.unread = self.unread.split(b"\0", 1)
            message = json.loads(text)
            if is_wanted(message):
                return message
            self.events.append(message)

    def call(self, method, **params):
        os.write(self.output, json.dumps(dict(id=1, method=method, params=params, **self.session)).encode() + b"\0")
        return self.wait_for(lambda message: "id" in message)["result"]

    def open(self, name):
        self.call("Page.navigate", url="file://" + os.path.abspath(name))
        self.wait_for(lambda message: message.get("method") == "Page.loadEventFired")

    def pixels(self):
        return decode_png(base64.b64decode(self.call("Page.captureScreenshot", optimizeForSpeed=True)["data"]))

    def rate(self, seconds):
        """Counts the twentieths of a second in which something was drawn."""
        self.events = []
        self.call("Tracing.start", categories="-*,disabled-by-default-devtools.timeline.frame")
        time.sleep(seconds)
        self.call("Tracing.end")
        self.wait_for(lambda message: message.get("method") == "Tracing.tracingComplete")
        traced = [event for batch in self.events for event in batch["params"].get("value", [])]
        return len({event["ts"] // 50_000 for event in traced if event["name"] == "DrawFrame"}) / seconds


def decode_png(png):
    packed, at = b"", 8
    while at < len(png):
        size, kind = struct.unpack(">I4s", png[at:at + 8])
        packed += png[at + 8:at + 8 + size] if kind == b"IDAT" else b""
        at += size + 12
    data, step = zlib.decompress(packed), {2: 3, 6: 4}[png[25]]
    length, pixels, above = WIDTH * step, bytearray(), bytes(WIDTH * step)
    for at in range(0, len(data), length + 1):
        row = data[at + 1:at + 1 + length]
        assert data[at] in (0, 2), "an unknown PNG filter"
        above = bytes((a + b) & 255 for a, b in zip(row, above)) if data[at] else row
        pixels += above
    if step == 4:
        del pixels[3::4]
    return pixels


def count(area, is_wanted):
    left, top, right, bottom = area
    return sum(is_wanted(3 * (y * WIDTH + x)) for y in range(top, bottom) for x in range(left, right))


def expect_frame(played, number):
    frame = open(f"stills/frame-{number // 100:04}.ppm", "rb").read().split(b"\n", 3)[3]
    beyond = lambda level: lambda at: max(abs(played[at + i] - frame[at + i]) for i in range(3)) > level

    # A frame inks a soft edge twice where strokes meet, which is up to 125 levels. A wrong letter is 200.
    for words in [(0, 0, 960, 108), (0, 378, 960, 418), (754, 290, 960, 376), (754, 600, 960, 720), (0, 688, 960, 720)]:
        assert count(words, beyond(150)) == 0, (number, words)
    wrong = count((0, 0, WIDTH, HEIGHT), beyond(110))
    assert wrong < 0.006 * WIDTH * HEIGHT, (number, wrong)

    is_orange = lambda image: lambda at: image[at] > 240 and 105 < image[at + 1] < 160 and image[at + 2] < 70
    for panel in [(16, 110, 944, 285), (16, 420, 944, 595)]:
        found, wanted = count(panel, is_orange(played)), count(panel, is_orange(frame))
        assert 0.5 * wanted <= found <= 1.5 * wanted, (number, panel, found, wanted)
    print(f"frame {number}: {wrong} pixels differ")


with tempfile.TemporaryDirectory(ignore_cleanup_errors=True) as folder:
    os.chdir(folder)
    for arguments in [["card.svg"], ["stills", "--every", "100"]]:
        subprocess.run([os.environ["PROGRAM"], *arguments, "--seed", "8"], check=True)
    with open("page.html", "w") as page:
        page.write('<body style="margin: 0"><img src="card.svg">')

    browser = Browser("profile")
    try:
        browser.open("card.svg")
        for number in range(0, 901, 100):
            seek = f"document.rootElement.pauseAnimations(); document.rootElement.setCurrentTime({number / 20})"
            browser.call("Runtime.evaluate", expression=seek)
            expect_frame(browser.pixels(), number)

        for name in ["card.svg", "page.html"]:
            browser.open(name)
            time.sleep(2)  # The opening pause.
            print(f"{name}: {browser.rate(36):.1f} pictures a second")
            time.sleep(10)
            expect_frame(browser.pixels(), 900)
    finally:
        browser.process.terminate()
        browser.process.wait()
