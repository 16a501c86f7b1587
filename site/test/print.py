#!/usr/bin/env python3
"""Prints every model's sheet to a PDF from the built site, and measures its pages.

A page test can apply the print styles, but it doesn't split the page into sheets of paper, or
shrink it to fit them as a browser does.
"""
import base64, contextlib, functools, http.server, itertools, json, os, re, shutil, signal
import subprocess, tempfile, threading, time, zlib

PAPERS = {"A4": (8.27, 11.69), "Letter": (8.5, 11)}
BARS = {"millimeters": 100, "inches": 101.6}


def model(name, has_template, driver="Ada", areas=()):
    """With no template, that's because the band covers all of the glass."""
    return {"name": name, "van": {
        "glass": {"top_width": 1600, "bottom_width": 1600, "slope": 90,
                  "height": 1000 if has_template else 600, "tint": 150 if has_template else 600},
        "wipers": [{"across": 0, "drop": 0, "reach": 900, "blade": 700, "rests_to": "right",
                    "rest_angle": 0, "sweep_angle": 180}],
        "mirror": {"across": 0, "down": 150, "width": 200, "height": 100},
        "areas": list(areas),
        "drivers": [{"name": driver, "across": -400, "height": 300, "setback": 600}],
        "power": {"side": "left", "run": 700},
    }}


def fleet(width, height, models):
    view = {"side": 45, "up": 10, "down": 15}
    camera = {"width": width, "height": height, "depth": 40, "lens_right": 0, "lens_down": 0,
              "lens_gap": 20, "required_view": view}
    return {"kit": {"camera": camera, "driver_view": view, "cable_slack": 300},
            "models": [{"id": i + 1, **each} for i, each in enumerate(models)]}


class Tab:
    """Talks to Chromium over its debugging pipe."""

    def __init__(self, browser):
        self.browser, self.session, self.count = browser, {}, 0
        target = self.call("Target.createTarget", url="about:blank")
        self.session = self.call("Target.attachToTarget", flatten=True, **target)

    def call(self, method, **params):
        self.count += 1
        request = {"id": self.count, "method": method, "params": params, **self.session}
        self.browser.stdin.write(json.dumps(request).encode() + b"\0")
        self.browser.stdin.flush()
        while True:
            text = bytearray()
            while (byte := self.browser.stdout.read(1)) != b"\0":
                assert byte, "Chromium has stopped"
                text += byte
            reply = json.loads(text)
            if reply.get("id") == self.count:
                assert "result" in reply, reply
                return reply["result"]

    def until(self, script):
        for _ in range(600):
            if self.call("Runtime.evaluate", expression=f"!!({script})")["result"].get("value"):
                return
            time.sleep(0.05)
        raise AssertionError(f"never came true: {script}")

    def click(self, label):
        button = f"[...document.querySelectorAll('button')].find(b => b.innerText.trim() == '{label}')"
        self.until(button)
        self.until(f"{button}.click(), true")

    def show_sheets(self, address, saved):
        script = f"localStorage.setItem('fleet', {json.dumps(json.dumps(saved))})"
        self.call("Page.enable")
        self.call("Page.addScriptToEvaluateOnNewDocument", source=script)
        self.call("Page.navigate", url=address)
        self.click("Fleet")
        self.click("All sheets")
        self.until(f"document.querySelectorAll('.sheet').length == {len(saved['models'])}")

    def print(self, paper):
        width, height = PAPERS[paper]
        pdf = self.call("Page.printToPDF", paperWidth=width, paperHeight=height)
        return base64.b64decode(pdf["data"])


@contextlib.contextmanager
def chromium():
    names = [os.environ.get("CHROME_PATH"), "chromium", "chromium-browser", "google-chrome"]
    program = next((path for name in names if name and (path := shutil.which(name))), None)
    assert program, "Chromium isn't on the PATH"
    with tempfile.TemporaryDirectory(ignore_cleanup_errors=True) as profile:
        # Chromium has no sandbox for root. It only ever loads this site.
        flags = ["--headless", "--remote-debugging-pipe", f"--user-data-dir={profile}"]
        flags += ["--no-sandbox"] if os.geteuid() == 0 else []
        command = ["sh", "-c", 'exec "$@" 3<&0 4>&1 </dev/null >/dev/null 2>&1', "sh", program, *flags]
        with subprocess.Popen(command, stdin=subprocess.PIPE, stdout=subprocess.PIPE) as browser:
            try:
                yield browser
            finally:
                browser.terminate()


def measure_pdf(pdf):
    """For each page, the width and height in millimeters of each whole outline that's on it, and
    then the length of every bar."""
    pages, bars = [], []
    for box, number in re.findall(rb"/Type /Page\b.*?/MediaBox \[(.*?)\].*?/Contents (\d+) ", pdf, re.S):
        paper_width, paper_height = map(float, box.split()[2:])
        stream = re.search(rb"\n%s 0 obj.*?stream\n(.*?)\nendstream" % number, pdf, re.S)[1]
        words = zlib.decompress(stream).split()

        # Nothing is rotated, so a transform is just a scale and a shift along each axis.
        transforms, found = [(1, 1, 0, 0)], []
        for i, word in enumerate(words):
            sx, sy, dx, dy = transforms[-1]
            if word == b"q":
                transforms.append(transforms[-1])
            elif word == b"Q":
                transforms.pop()
            elif word == b"cm":
                a, _, _, d, e, f = map(float, words[i - 6:i])
                transforms[-1] = (sx * a, sy * d, dx + sx * e, dy + sy * f)
            elif word == b"S" and words[i - 16:i:3] == [b"m", b"l"] * 3:
                # A bar is three strokes, of which the middle one is level. The ruler's is upright.
                start_x, start_y, _, end_x, end_y = words[i - 12:i - 7]
                if start_y == end_y:
                    bars.append(round(sx * (float(end_x) - float(start_x)) / 72 * 25.4, 1))
            elif word == b"re" and words[i + 1] == b"S":
                x, y, width, height = map(float, words[i - 4:i])
                xs = sorted([dx + sx * x, dx + sx * (x + width)])
                ys = sorted([dy + sy * y, dy + sy * (y + height)])

                # The cutout is drawn around (0, 0). It has to be within the 12 mm margins.
                margin = 11.5 / 25.4 * 72
                is_whole = (margin <= xs[0] and xs[1] <= paper_width - margin
                            and margin <= ys[0] and ys[1] <= paper_height - margin)
                if (2 * x, 2 * y) == (-width, -height) and is_whole:
                    found.append(tuple(round((end - start) / 72 * 25.4, 1) for start, end in [xs, ys]))
        pages.append(found)
    return pages, bars


# Each case has a fleet, the outlines that it prints, and how many are on each page. A tall sheet
# may run to a second page, depending on the paper, so only the first case gives that.
CASES = {
    "each model has a page of its own": (
        fleet(110, 64, [model("A", False), model("B", False), model("C", True), model("D", False),
                        model("E", True)]),
        [(110, 64), (110, 64)], [0, 0, 1, 0, 1],
    ),
    "the largest cutout is printed in one piece": (
        fleet(160, 120, [model("A", True), model("A long name " * 8, True)]),
        [(160, 120), (160, 120)], None,
    ),
    "a long name doesn't shrink the cutout": (
        fleet(100, 40, [model("W" * 60, True, driver="W" * 90)]),
        [(100, 40)], None,
    ),
    "nor do 12 areas with long names, on the glass or off it": (
        fleet(160, 120, [model("A", True, areas=[
            {"name": f"{'W' * 90} {i}", "kind": "fitting", "across": 1300 - 200 * i,
             "down": 1400 if i % 2 else 20, "width": 190, "height": 30} for i in range(12)])]),
        [(160, 120)], None,
    ),
}


class QuietHandler(http.server.SimpleHTTPRequestHandler):
    def log_message(self, *_):
        pass


def main():
    signal.alarm(240)
    handler = functools.partial(QuietHandler, directory=os.environ["SITE"])
    server = http.server.ThreadingHTTPServer(("127.0.0.1", 0), handler)
    threading.Thread(target=server.serve_forever, daemon=True).start()
    failures = []
    with chromium() as browser:
        for (title, (saved, expected, per_page)), unit in itertools.product(CASES.items(), BARS):
            tab = Tab(browser)
            saved = {**saved, "is_in_inches": unit == "inches"}
            tab.show_sheets(f"http://127.0.0.1:{server.server_port}/", saved)
            for paper in PAPERS:
                pages, bars = measure_pdf(tab.print(paper))
                case = f"{title}, in {unit} on {paper}"
                found = [outline for page in pages for outline in page]
                if found != expected:
                    failures.append(f"{case}: found {found}, and not {expected}")
                if per_page and (counts := [len(page) for page in pages]) != per_page:
                    failures.append(f"{case}: the pages have {counts} outlines, and not {per_page}")
                if bars != [BARS[unit]] * len(found):
                    failures.append(f"{case}: found bars of {bars} mm")
            tab.call("Page.close")
    if failures:
        raise SystemExit("\n".join(failures))


main()
