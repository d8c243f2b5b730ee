#!/usr/bin/env python3
"""Checks what only the built site in Chromium shows. A page test has no colors, workers, canceled keys or real clock."""
import collections, http.server, itertools, json, os, shutil, string, subprocess, sys, tempfile, threading, time, unittest

CHROMIUM = os.environ.get("CHROME") or os.environ.get("CHROME_PATH") or shutil.which("chromium")


class Box(collections.namedtuple("Box", "left top right bottom")):
    width = property(lambda self: self.right - self.left)
    height = property(lambda self: self.bottom - self.top)

    def border(self, width):
        """The four strips that lie just outside it."""
        return [self._replace(left=self.left - width, right=self.left), self._replace(left=self.right, right=self.right + width),
                self._replace(top=self.top - width, bottom=self.top), self._replace(top=self.bottom, bottom=self.bottom + width)]


def distance(color, other):
    return max(abs(a - b) for a, b in zip(color, other))


class Site(http.server.SimpleHTTPRequestHandler):
    withholds_worker = False

    def __init__(self, *args):
        super().__init__(*args, directory=os.environ["SITE"])

    def do_GET(self):
        if self.withholds_worker and "worker" in self.path:
            return self.send_error(503)
        super().do_GET()

    def log_message(self, *_):
        pass


class PageTest(unittest.TestCase):
    """Gives each test a browser of its own, which it drives by the DevTools protocol."""

    lifetime = 120
    flags = []

    def setUp(self):
        profile = tempfile.TemporaryDirectory(ignore_cleanup_errors=True)
        self.addCleanup(profile.cleanup)

        # Chromium reads commands from descriptor 3, and answers on 4.
        self.browser = subprocess.Popen(
            ["sh", "-c", f'exec timeout {self.lifetime} "$@" 3<&0 4>&1 >/dev/null 2>&1', "sh", CHROMIUM, "--headless", *self.flags,
             "--no-sandbox", "--remote-debugging-pipe", "--window-size=1280,1000", f"--user-data-dir={profile.name}"],
            stdin=subprocess.PIPE, stdout=subprocess.PIPE)
        self.addCleanup(self.browser.communicate)
        self.addCleanup(self.browser.terminate)
        self.session = {}
        target = self.send("Target.createTarget", url="about:blank")
        self.session = self.send("Target.attachToTarget", flatten=True, **target)

    def send(self, method, **params):
        self.browser.stdin.write(json.dumps({"id": 1, "method": method, "params": params, **self.session}).encode() + b"\0")
        self.browser.stdin.flush()
        while True:
            text = bytearray()
            while (byte := self.browser.stdout.read(1)) != b"\0":
                self.assertTrue(byte, "Chromium has gone")
                text += byte
            if "id" in (reply := json.loads(text)):
                self.assertNotIn("error", reply)
                return reply["result"]

    def evaluate(self, script):
        reply = self.send("Runtime.evaluate", expression=script, awaitPromise=True, returnByValue=True)
        self.assertNotIn("exceptionDetails", reply)
        return reply["result"].get("value")

    def wait_for(self, words):
        deadline = time.monotonic() + 60
        while words not in (shown := self.evaluate("document.body?.innerText ?? ''")):
            self.assertLess(time.monotonic(), deadline, f"{words!r} isn't in {shown!r}")
            time.sleep(0.05)

    def visit(self, wedding, words="Hint"):
        self.send("Page.navigate", url=f"http://127.0.0.1:{server.server_port}/?wedding={wedding}")
        self.wait_for(words)

    def press(self, label):
        self.evaluate(f"[...document.querySelectorAll('button')].find(it => it.innerText.trim() == {label!r}).click()")

    def click(self, *selectors):
        for selector in selectors:
            self.evaluate(f"document.querySelector({selector!r}).click()")

    def set_media(self, high_contrast="none"):
        """This also stops the animations, so that a picture never catches a mark on its way in."""
        features = {"forced-colors": high_contrast, "prefers-reduced-motion": "reduce"}
        self.send("Emulation.setEmulatedMedia", features=[{"name": name, "value": value} for name, value in features.items()])

    def box(self, selector):
        return Box(*self.evaluate(f"""(it => [it.left, it.top, it.right, it.bottom])(
            document.querySelector({selector!r}).getBoundingClientRect())"""))

    def pixels(self, box):
        """The red, green and blue of each pixel that the player sees in a box."""
        clip = {"x": box.left, "y": box.top, "width": box.width, "height": box.height, "scale": 1}
        picture = self.send("Page.captureScreenshot", clip=clip)["data"]
        channels = self.evaluate(f"""(async () => {{
            const image = await createImageBitmap(new Blob([Uint8Array.from(atob({picture!r}), it => it.charCodeAt())]))
            const canvas = new OffscreenCanvas(image.width, image.height).getContext("2d")
            canvas.drawImage(image, 0, 0)
            return canvas.getImageData(0, 0, image.width, image.height).data.join()
        }})()""").split(",")
        return [tuple(map(int, channels[at:at + 3])) for at in range(0, len(channels), 4)]

    def count(self, box, color, within=0):
        """How many pixels in a box have one of the style sheet's colors."""
        code = self.evaluate(f"getComputedStyle(document.documentElement).getPropertyValue({color!r})")
        wanted = bytes.fromhex(code.removeprefix("#"))
        return sum(distance(pixel, wanted) <= within for pixel in self.pixels(box))

    def has_ring(self, square, color):
        """Whether a square has enough pixels of a color to go round it."""
        box = self.box(f"#{square}")
        return self.count(box, color) >= 4 * box.width


class Marks(PageTest):
    def test_a_hint_about_one_of_two_clashes_stands_out(self):
        self.visit(9)
        self.press("Hint")
        self.wait_for("This overlap lays the heart at Quill D4 on the moon at Bell F2.")
        self.assertTrue(self.has_ring("left-F4", "--alarm"))
        self.assertFalse(self.has_ring("left-F4", "--hint"))
        self.assertTrue(self.has_ring("left-F2", "--hint"))

    def test_each_mark_shows_whichever_others_are_there(self):
        rings = {"clash": "--alarm", "hinted": "--hint", "echo": "--ink"}
        self.visit(9)
        for high_contrast in ["none", "active"]:
            self.set_media(high_contrast)
            for square, states in itertools.product(["left-C2", "left-D2"], itertools.product([0, 1], repeat=3)):
                for mark, is_on in zip(rings, states):
                    self.evaluate(f"document.getElementById({square!r}).classList.toggle({mark!r}, {is_on})")
                marks = [mark for mark, is_on in zip(rings, states) if is_on]
                with self.subTest(high_contrast=high_contrast, square=square, marks=marks):
                    self.assertEqual([mark for mark in rings if self.has_ring(square, rings[mark])], marks)


class Bench(PageTest):
    """Hale row 1 has a heart too many, a moon is ruled out at Hale A2, and the right overlap is being tried."""

    hearts = ".side-left [aria-label='Row 1 takes 2 hearts']"
    moons = ".side-left [aria-label='Row 1 takes no moons']"

    def setUp(self):
        super().setUp()
        self.set_media()
        self.visit(1)
        self.click("#left-B1", "#left-C1", "#left-D1", "[aria-label='Choose moons']")
        self.press("Rule out")
        self.click("#left-A2", "[aria-label='3 columns, level']")

    def test_a_broken_count_is_red(self):
        for high_contrast in ["none", "active"]:
            with self.subTest(high_contrast=high_contrast):
                self.set_media(high_contrast)
                box = self.box(self.hearts)
                self.assertGreater(self.count(box, "--alarm"), box.width * box.height / 4)
                self.assertEqual(self.count(self.box(self.moons), "--alarm"), 0)

    def test_a_motif_that_is_ruled_out_has_a_stroke_through_it(self):
        # The stroke is a little see-through, and rises to the right through three of nine parts.
        box = self.box("#left-A2 .chalk")
        third = box.width / 3
        for row, column in [(2, 0), (1, 1), (0, 2)]:
            left, top = box.left + column * third, box.top + row * third
            self.assertGreater(self.count(Box(left, top, left + third, top + third), "--ink", within=50), third)

    def test_a_gold_line_with_a_dark_outline_goes_round_the_patch_on_both_charts(self):
        for first, last in [("#left-B1", "#left-D4"), ("#right-A1", "#right-C4")]:
            for strip in Box(*self.box(first)[:2], *self.box(last)[2:]).border(5):
                with self.subTest(first=first, strip=strip):
                    length = max(strip.width, strip.height)
                    self.assertGreater(self.count(strip, "--gold"), 2 * length)
                    self.assertGreater(self.count(strip, "--ink", within=30), length / 3)

    def assert_shows(self, selector, unmark):
        """An element has to look plainly different once a script has taken the mark off `it`."""
        for high_contrast in ["none", "active"]:
            with self.subTest(selector=selector, high_contrast=high_contrast):
                self.set_media(high_contrast)
                left, top, right, bottom = self.box(selector)
                around = Box(left - 6, top - 6, right + 6, bottom + 6)
                marked = self.pixels(around)
                self.evaluate(f"it = document.querySelector({selector!r}); before = it.cloneNode(); {unmark}")
                plain = self.pixels(around)
                self.evaluate("""for (const name of it.getAttributeNames()) it.removeAttribute(name)
                    for (const {name, value} of before.attributes) if (name != "style") it.setAttribute(name, value)
                    it.style.cssText = before.style.cssText""")
                self.assertGreater(sum(distance(a, b) > 60 for a, b in zip(marked, plain)), around.width)

    def test_each_mark_can_be_told_from_its_absence(self):
        hide, release, unmet = "it.style.visibility = 'hidden'", "it.ariaPressed = false", "it.dataset.standing = 'unmet'"
        self.assert_shows(self.hearts, unmet)
        self.assert_shows(self.moons, unmet)
        self.assert_shows(".bad-seam", hide)
        self.assert_shows(".chalk", hide)
        self.assert_shows("#left-B2 .tracing", hide)
        self.assert_shows("#left-B1 .tracing", hide)
        self.assert_shows("#left-C1", "it.classList.add('given')")
        self.assert_shows(".patch", hide)
        self.assert_shows(".tile[aria-pressed=true]", release)
        self.assert_shows(".fabric[aria-pressed=true]", release)
        self.assert_shows(".tool[aria-pressed=true]", release)

        # Two more stars leave Hale row 3 no room for its moon. Then every overlap but one is crossed off.
        self.press("Rule out")
        self.click("[aria-label='Choose stars']", "#left-C3", "#left-D3")
        self.assert_shows(".side-left [aria-label='Row 3 takes 1 moon']", unmet)
        for tile in [1, 2, 4, 5, 6]:
            self.click(*[f".tile:nth-child({tile})"] * 2)
        self.assert_shows(".tile.crossed .cross", hide)
        self.assert_shows(".patch.pinned", "it.classList.remove('pinned')")
        self.press("Album")
        self.assert_shows(".couple[aria-current]", "it.ariaCurrent = null")


class Keys(PageTest):
    arrows = ["ArrowLeft", "ArrowRight", "ArrowUp", "ArrowDown"]

    def press_keys(self, selector, keys, held):
        """Presses keys on an element. Returns those that the page canceled, and whether it changed or moved the focus."""
        return self.evaluate(f"""(async () => {{
            const drawn = () => new Promise(done => requestAnimationFrame(() => setTimeout(done)))
            const it = document.querySelector({selector!r}), modifiers = {json.dumps({f"{name}Key": True for name in held})}
            it.focus()
            await drawn()
            let has_acted = false
            new MutationObserver(() => has_acted = true).observe(document.querySelector("main"), {{subtree: true, attributes: true, childList: true}})
            it.addEventListener("blur", () => has_acted = true)
            const canceled = {json.dumps(keys)}.filter(
                key => !it.dispatchEvent(new KeyboardEvent("keydown", {{key, ...modifiers, bubbles: true, cancelable: true}})))
            await drawn()
            return [canceled, has_acted]
        }})()""")

    def test_every_key_with_alt_ctrl_or_cmd_is_left_to_the_browser_except_undo(self):
        keys = self.arrows + ["Home", "End", "PageUp", "PageDown", "Tab", "Enter", *string.digits, *string.ascii_lowercase, *"[]+-"]
        chords = [held for size in [1, 2, 3] for held in itertools.combinations(["alt", "ctrl", "meta"], size)]
        self.visit(1)
        for selector, held in itertools.product(["#left-C2", "#right-B2", ".tile", ".fabric"], chords):
            with self.subTest(selector=selector, held=held):
                self.assertEqual(self.press_keys(selector, keys, held), [[] if "alt" in held else ["z"], False])

    def test_a_bare_arrow_is_the_charts_even_at_its_edge_and_one_with_shift_is_not(self):
        self.visit(1)
        self.assertEqual(self.press_keys("#left-A1", self.arrows, []), [self.arrows, True])
        self.assertEqual(self.press_keys("#left-C2", self.arrows, ["shift"]), [[], False])


class Album(PageTest):
    def test_it_opens_at_once_with_two_hundred_new_couples(self):
        chart = {"rows": [["heart", "star", "tree", "moon", None, None]] * 6}
        work = {"sewn": {"left": chart, "right": chart}, "crossed": [{"down": 0, "across": 2}]}
        keys = [f"{['', 'gentle-', 'middling-', 'tricky-'][seed % 4]}double-{seed}" for seed in range(200)]
        saved = json.dumps({"works": dict.fromkeys(keys, work), "joined": keys[:100]})
        self.visit(1)
        self.evaluate(f"localStorage.setItem('two-quilts', {saved!r})")
        self.visit(2, words="Mira & Owen")
        start = time.monotonic()
        self.press("Album")
        self.wait_for("No. 199")
        self.evaluate("new Promise(drawn => requestAnimationFrame(() => setTimeout(drawn)))")
        self.assertLess(time.monotonic() - start, 2)
        self.assertEqual(self.evaluate("document.querySelectorAll('dialog a').length"), 209)


class Worker(PageTest):
    def test_the_album_works_while_a_slow_couple_is_awaited(self):
        # Of the 900 that slow/waits.py times, this one takes the longest.
        waiting = "The families are fetching their charts"
        self.visit("tricky-single-54", words=waiting)
        self.press("Album")
        self.wait_for("Edith & Arthur")
        self.assertIn(waiting, self.evaluate("document.querySelector('main').innerText"))
        self.click("a[href$='=9']")
        self.wait_for("The Quill chart")
        self.press("Album")
        self.click("[aria-label='A new couple, gentle, cradle size']")
        self.wait_for("6 of 6 still open")

    def test_the_player_is_told_if_the_inventor_does_not_load_and_a_reload_mends_it(self):
        Site.withholds_worker = True
        self.addCleanup(setattr, Site, "withholds_worker", False)
        self.visit("cradle-0", words="The charts didn’t arrive. Check your connection, and reload.")
        Site.withholds_worker = False
        self.visit("cradle-0", words="Nell & Ravi")


if not CHROMIUM:
    with open(os.environ["SKIP_FILE"], "w") as reason:
        reason.write("There's no Chromium.")
    sys.exit()

server = http.server.ThreadingHTTPServer(("127.0.0.1", 0), Site)
threading.Thread(target=server.serve_forever, daemon=True).start()
if __name__ == "__main__":
    unittest.main()
