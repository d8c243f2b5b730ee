#!/usr/bin/env python3
"""Checks what only the built site in Chromium shows. A page test has no colors, workers or real clock."""
import http.server, itertools, json, os, shutil, subprocess, sys, tempfile, threading, time, unittest

CHROMIUM = os.environ.get("CHROME") or os.environ.get("CHROME_PATH") or shutil.which("chromium")


class Site(http.server.SimpleHTTPRequestHandler):
    withholds_worker = False

    def __init__(self, *args):
        super().__init__(*args, directory=os.environ["SITE"])

    def do_GET(self):
        if self.withholds_worker and "worker" in self.path:
            return self.send_error(503)
        super().do_GET()

    def log_message(self, *_):
        pass


class PageTest(unittest.TestCase):
    """Gives each test a browser of its own, which it drives by the DevTools protocol."""

    def setUp(self):
        profile = tempfile.TemporaryDirectory(ignore_cleanup_errors=True)
        self.addCleanup(profile.cleanup)

        # Chromium reads commands from descriptor 3, and answers on 4.
        self.browser = subprocess.Popen(
            ["sh", "-c", 'exec timeout 120 "$@" 3<&0 4>&1 >/dev/null 2>&1', "sh", CHROMIUM, "--headless",
             "--no-sandbox", "--remote-debugging-pipe", "--window-size=1280,1000", f"--user-data-dir={profile.name}"],
            stdin=subprocess.PIPE, stdout=subprocess.PIPE)
        self.addCleanup(self.browser.communicate)
        self.addCleanup(self.browser.terminate)
        self.session = {}
        target = self.send("Target.createTarget", url="about:blank")
        self.session = self.send("Target.attachToTarget", flatten=True, **target)

    def send(self, method, **params):
        self.browser.stdin.write(json.dumps({"id": 1, "method": method, "params": params, **self.session}).encode() + b"\0")
        self.browser.stdin.flush()
        while True:
            text = bytearray()
            while (byte := self.browser.stdout.read(1)) != b"\0":
                self.assertTrue(byte, "Chromium has gone")
                text += byte
            if "id" in (reply := json.loads(text)):
                self.assertNotIn("error", reply)
                return reply["result"]

    def evaluate(self, script):
        reply = self.send("Runtime.evaluate", expression=script, awaitPromise=True, returnByValue=True)
        self.assertNotIn("exceptionDetails", reply)
        return reply["result"].get("value")

    def wait_for(self, words):
        deadline = time.monotonic() + 60
        while words not in (shown := self.evaluate("document.body?.innerText ?? ''")):
            self.assertLess(time.monotonic(), deadline, f"{words!r} isn't in {shown!r}")
            time.sleep(0.05)

    def visit(self, wedding, words="Hint"):
        self.send("Page.navigate", url=f"http://127.0.0.1:{server.server_port}/?wedding={wedding}")
        self.wait_for(words)

    def press(self, label):
        self.evaluate(f"[...document.querySelectorAll('button')].find(it => it.innerText.trim() == {label!r}).click()")

    def has_ring(self, square, color):
        """Whether a square has enough pixels of one of the style sheet's colors to go round it."""
        box = self.evaluate(f"document.getElementById({square!r}).getBoundingClientRect().toJSON()")
        clip = {name: box[name] for name in ["x", "y", "width", "height"]}
        picture = self.send("Page.captureScreenshot", clip={**clip, "scale": 1})["data"]
        return 4 * box["width"] <= self.evaluate(f"""(async () => {{
            const image = await createImageBitmap(new Blob([Uint8Array.from(atob({picture!r}), it => it.charCodeAt())]))
            const canvas = new OffscreenCanvas(image.width, image.height).getContext("2d")
            const pixels = () => new Uint32Array(canvas.getImageData(0, 0, image.width, image.height).data.buffer)
            canvas.fillStyle = getComputedStyle(document.documentElement).getPropertyValue({color!r})
            canvas.fillRect(0, 0, 1, 1)
            const wanted = pixels()[0]
            canvas.drawImage(image, 0, 0)
            return pixels().filter(it => it == wanted).length
        }})()""")


class Marks(PageTest):
    def test_a_hint_about_one_of_two_clashes_stands_out(self):
        self.visit(9)
        self.press("Hint")
        self.wait_for("This overlap lays the heart at Quill D4 on the moon at Bell F2.")
        self.assertTrue(self.has_ring("left-F4", "--alarm"))
        self.assertFalse(self.has_ring("left-F4", "--hint"))
        self.assertTrue(self.has_ring("left-F2", "--hint"))

    def test_each_mark_shows_whichever_others_are_there(self):
        rings = {"clash": "--alarm", "hinted": "--hint", "echo": "--ink"}
        self.visit(9)
        for high_contrast in ["none", "active"]:
            self.send("Emulation.setEmulatedMedia", features=[{"name": "forced-colors", "value": high_contrast}])
            for square, states in itertools.product(["left-C2", "left-D2"], itertools.product([0, 1], repeat=3)):
                for mark, is_on in zip(rings, states):
                    self.evaluate(f"document.getElementById({square!r}).classList.toggle({mark!r}, {is_on})")
                marks = [mark for mark, is_on in zip(rings, states) if is_on]
                with self.subTest(high_contrast=high_contrast, square=square, marks=marks):
                    self.assertEqual([mark for mark in rings if self.has_ring(square, rings[mark])], marks)


class Album(PageTest):
    def test_it_opens_at_once_with_two_hundred_new_couples(self):
        chart = {"rows": [["heart", "star", "tree", "moon", None, None]] * 6}
        work = {"sewn": {"left": chart, "right": chart}, "crossed": [{"down": 0, "across": 2}]}
        keys = [f"double-{seed}" for seed in range(200)]
        saved = json.dumps({"works": dict.fromkeys(keys, work), "joined": keys[:100]})
        self.visit(1)
        self.evaluate(f"localStorage.setItem('two-quilts', {saved!r})")
        self.visit(2, words="Mira & Owen")
        start = time.monotonic()
        self.press("Album")
        self.wait_for("No. 199")
        self.evaluate("new Promise(drawn => requestAnimationFrame(() => setTimeout(drawn)))")
        self.assertLess(time.monotonic() - start, 2)
        self.assertEqual(self.evaluate("document.querySelectorAll('dialog a').length"), 209)


class Worker(PageTest):
    def test_the_player_is_told_if_the_inventor_does_not_load_and_a_reload_mends_it(self):
        Site.withholds_worker = True
        self.addCleanup(setattr, Site, "withholds_worker", False)
        self.visit("cradle-0", words="The charts didn’t arrive. Check your connection, and reload.")
        Site.withholds_worker = False
        self.visit("cradle-0", words="Nell & Ravi")


if not CHROMIUM:
    with open(os.environ["SKIP_FILE"], "w") as reason:
        reason.write("There's no Chromium.")
    sys.exit()

server = http.server.ThreadingHTTPServer(("127.0.0.1", 0), Site)
threading.Thread(target=server.serve_forever, daemon=True).start()
unittest.main()
