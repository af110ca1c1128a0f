#!/usr/bin/env python3
"""In every window that README.md allows, with a mouse or a touch screen and with text from 16 to
20 px, the words and controls are inside the window, and clear of each other and of the place where
the grate starts. A page test can't set the browser's text size, so this drives Chromium itself."""
import contextlib, functools, http.server, itertools, json, math, os, signal, subprocess, sys
import tempfile, threading, time

NAMED_WINDOWS = [
    (320, 568), (344, 882), (360, 640), (360, 720), (380, 740), (568, 320), (667, 375),
    (1024, 640), (1024, 768), (1100, 700), (1280, 600), (1366, 650), (1920, 1080),
]

# These are on either side of the style sheet's breaks, for 16 px text.
WIDTHS = [320, 376, 377, 400, 401, 568, 640, 641, 1000, 1001]
HEIGHTS = [320, 360, 361, 480, 481, 560, 561, 568, 900]

# These common sizes are tried with 16 px text too.
COMMON_WIDTHS = [360, 380, 480, 667, 844, 1440]
COMMON_HEIGHTS = [375, 430, 740]


class Browser:
    """Chromium, by its DevTools protocol on a pair of pipes. It ends when they're closed."""

    def __init__(self, profile):
        chromium = os.environ.get("CHROME_PATH") or os.environ.get("CHROME") or "chromium"
        self.process = subprocess.Popen(
            ["sh", "-c", 'exec "$@" 3<&0 4>&1 </dev/null >/dev/null 2>&1', "sh", chromium,
             "--headless", "--no-sandbox", "--remote-debugging-pipe", f"--user-data-dir={profile}",
             "--enable-unsafe-webgpu", "--use-webgpu-adapter=swiftshader",
             "--enable-features=Vulkan", "--use-vulkan=swiftshader", "--use-angle=swiftshader"],
            stdin=subprocess.PIPE, stdout=subprocess.PIPE, bufsize=0)
        self.numbers, self.unread, self.session = itertools.count(1), b"", {}
        tab = self.send("Target.createTarget", url="about:blank")
        self.session = self.send("Target.attachToTarget", flatten=True, **tab)

    def send(self, method, **params):
        number = next(self.numbers)
        request = {"id": number, "method": method, "params": params, **self.session}
        self.process.stdin.write(json.dumps(request).encode() + b"\0")
        while True:
            while b"\0" not in self.unread:
                self.unread += self.process.stdout.read(65536) or sys.exit("Chromium has gone")
            text, self.unread = self.unread.split(b"\0", 1)
            reply = json.loads(text)
            if reply.get("id") == number:
                assert "error" not in reply and "exceptionDetails" not in reply["result"], reply
                return reply["result"]

    def run(self, expression):
        reply = self.send("Runtime.evaluate", expression=expression, returnByValue=True)
        return reply["result"].get("value")

    def resize(self, width, height):
        self.send("Emulation.setDeviceMetricsOverride",
                  width=width, height=height, deviceScaleFactor=1, mobile=False)

    def press(self, key):
        for kind in ["keyDown", "keyUp"]:
            self.send("Input.dispatchKeyEvent", type=kind, key=key)

    def boxes(self, selector):
        """The left, top, right and bottom of each match that shows."""
        return self.run(f"""[...document.querySelectorAll("{selector}")]
            .filter(element => element.checkVisibility())
            .map(element => element.getBoundingClientRect())
            .map(box => [box.left, box.top, box.right, box.bottom])""")

    def boxes_when_empty(self, selector):
        children = f'for (const child of document.querySelectorAll("{selector} > *"))'
        self.run(f'{children} child.style.display = "none"')
        boxes = self.boxes(selector)
        self.run(f'{children} child.style.display = ""')
        return boxes

    def wait_for(self, selector):
        while not self.boxes(selector):
            time.sleep(0.1)


class QuietHandler(http.server.SimpleHTTPRequestHandler):
    def log_message(self, *_):
        pass


@contextlib.contextmanager
def open_street(has_touch_screen):
    handler = functools.partial(QuietHandler, directory=os.environ["SITE"])
    server = http.server.ThreadingHTTPServer(("127.0.0.1", 0), handler)
    threading.Thread(target=server.serve_forever, daemon=True).start()
    with server, tempfile.TemporaryDirectory(ignore_cleanup_errors=True) as profile:
        browser = Browser(profile)
        with browser.process:
            browser.send("Emulation.setTouchEmulationEnabled", enabled=has_touch_screen)
            browser.resize(320, 568)
            browser.send("Page.navigate", url=f"http://127.0.0.1:{server.server_port}/")
            browser.wait_for(".toolbar")
            assert browser.run('matchMedia("(pointer: coarse)").matches') == has_touch_screen
            yield browser
        server.shutdown()


def is_inside(inner, outer, slack=0.1):
    return all(outer[k] - slack <= inner[k] and inner[k + 2] <= outer[k + 2] + slack for k in (0, 1))


def overlap(one, other):
    return all(one[k] < other[k + 2] and other[k] < one[k + 2] for k in (0, 1))


def faults_in(browser, width, height, text_size):
    unit = min(height / 100, width / 76)
    x, y = width * 0.17, height - 15 * unit
    taken = {"the grate": (x - 5.1 * unit, y - 2 * unit, x + 5.1 * unit, y + 2 * unit)}
    parts = browser.run('[...document.querySelectorAll("[data-part]")].map(part => part.dataset.part)')
    assert len(set(parts)) == 5, parts
    for part in dict.fromkeys(parts):
        # The rhythms are either their charts or the button that unfolds them, and never both.
        [box] = browser.boxes(f"[data-part={part}]")
        if not is_inside(box, (0, 0, width, height), slack=0):
            yield f"{part} is cut off"
        yield from (f"{part} covers {other}" for other in taken if overlap(box, taken[other]))
        pieces = browser.boxes(f"[data-part={part}] :is(button, input, h1, h2, p, dt, dd)")
        if not all(is_inside(piece, box) for piece in pieces):
            yield f"something spills out of {part}"
        taken[part] = box

    if taken["title"][2] > taken["tally"][0]:
        yield "the title isn't left of the tally"

    # A basket is hung clear of these rooms while they're emptier, so they mustn't have had to grow.
    for room in [".figures", ".card-room"]:
        if browser.boxes(room) != browser.boxes_when_empty(room):
            yield f"{room} has grown"
        if not all(is_inside(box, *browser.boxes(room)) for box in browser.boxes(f"{room} > *")):
            yield f"something spills out of {room}"

    # The text never shrinks, and in a window with plenty of room it's all that was asked for.
    size = browser.run("parseFloat(getComputedStyle(document.documentElement).fontSize)")
    if not (text_size if width >= 800 and height >= 600 else 16) <= size <= text_size:
        yield f"the text is {size} px"


def windows_for(text_size):
    widths = WIDTHS + (COMMON_WIDTHS if text_size == 16 else [])
    heights = HEIGHTS + (COMMON_HEIGHTS if text_size == 16 else [])
    scaled = [(math.ceil(width * text_size / 16), math.ceil(height * text_size / 16))
              for width in widths for height in heights if max(width, height) >= 568]
    return NAMED_WINDOWS + scaled


def faults_with(pointer):
    with open_street(has_touch_screen=pointer == "touch") as browser:
        for key, sign in [("h", ".tally .scent-honeysuckle"), ("j", ".tally .scent-jasmine"), ("f", ".moth")]:
            browser.press(key)
            browser.wait_for(sign)

        # The software GPU is slow, and the layout needs no more frames.
        browser.run("requestAnimationFrame = () => 0")
        for text_size in range(16, 21):
            browser.send("Page.setFontSizes", fontSizes={"standard": text_size})
            for width, height in windows_for(text_size):
                browser.resize(width, height)
                for fault in faults_in(browser, width, height, text_size):
                    yield f"{width}x{height}, {text_size} px, {pointer}: {fault}"


if __name__ == "__main__":
    signal.alarm(600)
    faults = [*faults_with("mouse"), *faults_with("touch")]
    print(*faults, f"{len(faults)} faults", sep="\n")
    sys.exit(1 if faults else 0)
