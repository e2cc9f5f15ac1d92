#!/usr/bin/env python3
"""Drives Chromium for what a page test lacks: a stylus, the back/forward cache, a real clock,
a clipboard that refuses and forced colors."""
import functools
import http.server
import json
import os
import shutil
import signal
import subprocess
import tempfile
import threading
import time

START = ["Dunes", "Runway F", "Clover"]
FLOWN = ["Dunes", "Clover", "Runway B"]
FORECAST = "If you flush the Common gulls"

# A made morning of eight flocks, whose par of 11 is a long search for the solver.
HARD = (
    "iceland.12.3.c.tower.hay.radar_laughing.12.2.cafe.tower.clover.hangar_"
    "little.12.1.terminal.clover.tower.rocks_black-backs.9.1.a.e.f.windsock_"
    "common.9.4.d.e.hay.radar_ring-bills.8.3.jetty.hangar.clover.radar_"
    "kittiwakes.8.1.dunes.e.windsock.rocks_herring.5.1.b.windsock.f.hay_end"
)

# The most work that a search could find for the solver: 15,028 arrangements, none of them clear.
HOPELESS = (
    "black-backs.12.1.a.b.c.d_herring.11.1.e.rocks.windsock.clover_"
    "iceland.10.1.f.rocks.clover.windsock_common.9.1.hangar.b.c.d_"
    "laughing.8.1.tower.clover.rocks.windsock_ring-bills.7.1.terminal.hay.jetty.radar_"
    "kittiwakes.6.1.cafe.radar.jetty.hay_little.5.1.dunes.radar.d.hay_end"
)

# The count of sorties, each flock's place, and the heading of the strip under the picture.
SHOWN = """[
  document.querySelector(".score dd")?.textContent,
  [...document.querySelectorAll(".here")].map(it => it.textContent.replace("now at ", "")),
  document.querySelector(".commentary strong")?.textContent,
]"""

# Clicks the first control that has a label, and gives how many have it.
CLICK_ON = """label => {
  const found = [...document.querySelectorAll("button:not([aria-hidden]), a")]
    .filter(it => (it.ariaLabel ?? it.textContent.trim()) === label);
  found[0]?.click();
  return found.length;
}"""

# Given a screenshot and a selector, this gives the contrast that each feather of each set is drawn at.
FEATHER_CONTRASTS = """async (png, selector) => {
  const picture = await createImageBitmap(new Blob([Uint8Array.from(atob(png), it => it.charCodeAt())]));
  const canvas = new OffscreenCanvas(picture.width, picture.height).getContext("2d");
  canvas.drawImage(picture, 0, 0);
  const linear = byte => byte <= 10 ? byte / 255 / 12.92 : ((byte / 255 + 0.055) / 1.055) ** 2.4;
  return [...document.querySelectorAll(selector)].map(set => [...set.children].map(feather => {
    const box = feather.getBoundingClientRect(), shades = [];
    const bytes = canvas.getImageData(box.x, box.y, box.width, box.height).data;
    for (let at = 0; at < bytes.length; at += 4) {
      shades.push(0.2126 * linear(bytes[at]) + 0.7152 * linear(bytes[at + 1]) + 0.0722 * linear(bytes[at + 2]));
    }
    return (Math.max(...shades) + 0.05) / (Math.min(...shades) + 0.05);
  }));
}"""


class Tab:
    """Speaks the DevTools protocol, over the pipes that Chromium takes as files 3 and 4."""

    def __init__(self, chromium):
        self.chromium, self.session, self.calls = chromium, {}, 0
        target = self.call("Target.createTarget", url="about:blank")
        self.session = self.call("Target.attachToTarget", flatten=True, **target)

    def call(self, method, **params):
        self.calls += 1
        request = {"id": self.calls, "method": method, "params": params, **self.session}
        self.chromium.stdin.write(json.dumps(request).encode() + b"\0")
        self.chromium.stdin.flush()
        while True:
            message = b""
            while (byte := self.chromium.stdout.read(1)) != b"\0":
                assert byte, "Chromium has gone"
                message += byte
            reply = json.loads(message)
            if reply.get("id") == self.calls:
                assert "result" in reply, reply
                return reply["result"]

    def evaluate(self, code):
        reply = self.call("Runtime.evaluate", expression=code, awaitPromise=True, returnByValue=True)
        return reply["result"].get("value")

    def shown(self):
        self.evaluate("new Promise(done => requestAnimationFrame(() => requestAnimationFrame(done)))")
        return self.evaluate(SHOWN)

    def open(self, address):
        self.call("Page.navigate", url="about:blank")

        # Chromium may never answer a navigation that starts before the last has arrived.
        while self.evaluate("location.href") != "about:blank":
            time.sleep(0.01)
        self.call("Storage.clearDataForOrigin", origin=ORIGIN, storageTypes="local_storage")
        self.visit(address)
        self.press("r")
        self.evaluate("document.activeElement.blur()")

    def visit(self, address):
        self.call("Page.navigate", url=ORIGIN + address)

        # The page has started once it answers a key.
        while not self.evaluate('!!document.querySelector(".hint")'):
            time.sleep(0.1)
            self.press("h")

    def text(self, selector):
        return self.evaluate(f"document.querySelector('{selector}')?.textContent")

    def click(self, selector):
        self.evaluate(f"document.querySelector('{selector}').click()")

    def click_on(self, label):
        """Clicks the one button or link that has this name."""
        count = self.evaluate(f"({CLICK_ON})({json.dumps(label)})")
        assert count == 1, f"{count} controls are named {label}"

    def seconds_until(self, selector, text, step):
        start = time.monotonic()
        step()
        while self.text(selector) != text:
            time.sleep(0.01)
        return time.monotonic() - start

    def press(self, key):
        for kind in ["keyDown", "keyUp"]:
            self.call("Input.dispatchKeyEvent", type=kind, key=key)

    def stylus(self, kind, selector, **more):
        box = self.evaluate(f"document.querySelector('{selector}').getBoundingClientRect().toJSON()")
        x, y = box["x"] + box["width"] / 2, box["y"] + box["height"] / 2
        self.call("Input.dispatchMouseEvent", type=kind, x=x, y=y, pointerType="pen", **more)

    def hover(self, selector):
        self.stylus("mouseMoved", selector)

    def tap(self, selector, count=1):
        for kind in ["mousePressed", "mouseReleased"]:
            self.stylus(kind, selector, button="left", clickCount=count)


def row(species):
    """The selector of a flock's button in the roster."""
    return f'.roster [aria-label="Flush the {species}"]'


def expect(tab, step, *wanted):
    shown = tab.shown()
    assert shown == list(wanted), f"after {step}, the page shows {shown} and not {wanted}"


def check_stylus(tab, button, can_hover, second_count):
    tab.open("/?morning=4")
    if can_hover:
        tab.hover(button)
    expect(tab, "coming near", "0", START, "The morning flight is waiting")
    tab.tap(button)
    expect(tab, "one tap", "0", START, FORECAST)
    tab.hover("h1")
    expect(tab, "lifting the stylus", "0", START, FORECAST)
    tab.tap(button, second_count)
    expect(tab, "a second tap", "1", FLOWN, "Sortie 1")


def check_hurrying_stylus(tab, button, slides_off):
    """A stylus focuses a button as it comes down, and may never click it."""
    tab.open("/?morning=4")
    for _ in range(2):
        tab.tap(row("Common gulls"))
    tab.stylus("mousePressed", button, button="left", clickCount=1)
    assert tab.evaluate('!!document.querySelector(".flying, .falcon")'), "the birds had landed"
    tab.stylus("mouseReleased", "h1" if slides_off else button, button="left", clickCount=1)
    while tab.evaluate('!!document.querySelector(".flying, .falcon")'):
        time.sleep(0.05)
    time.sleep(0.1)
    expect(tab, "a tap in mid-flight", "1", FLOWN, "Sortie 1")
    tab.tap(button, 2)
    expect(tab, "one more tap", "1", FLOWN, "If you flush the Herring gulls")
    tab.tap(button, 3)
    expect(tab, "two more taps", "2", ["Café", "Clover", "Runway B"], "Sortie 2")


def check_back(tab):
    """Back wakes a page that was left with a hint, whose morning has since been played on."""
    tab.open("/?morning=4")
    tab.press("h")
    tab.evaluate("window.is_first = true")
    tab.visit("/?morning=4&again")
    for _ in range(2):
        tab.tap(row("Common gulls"))
    expect(tab, "playing on", "1", FLOWN, "Sortie 1")

    history = tab.call("Page.getNavigationHistory")
    earlier = history["entries"][history["currentIndex"] - 1]
    tab.call("Page.navigateToHistoryEntry", entryId=earlier["id"])
    while tab.evaluate("location.search") != "?morning=4":
        time.sleep(0.1)
    if not tab.evaluate("window.is_first"):
        with open(os.environ["SKIP_FILE"], "w") as reason:
            reason.write("The stylus passed, but this Chromium didn't cache the page for Back.")
        return
    expect(tab, "going back", "1", FLOWN, "Sortie 1")
    assert tab.evaluate('!document.querySelector(".hint") && !!document.querySelector(".picked-up")')


def check_largest(tab):
    def opening(flocks):
        return lambda: tab.call("Page.navigate", url=f"{ORIGIN}/?flocks={flocks}")

    def resize():
        tab.evaluate("""{
          const gulls = document.querySelector('[aria-label="Gulls in the Iceland gulls"]');
          gulls.value = "9";
          for (const kind of ["input", "change"]) gulls.dispatchEvent(new Event(kind, {bubbles: true}));
        }""")

    def type_title():
        for letter in "hurry" * 8:
            tab.call("Input.insertText", text=letter)

    for selector, text, step in [
        (".reason", "The runway can't be cleared.", opening(HOPELESS)),
        (".score div + div dd", "11", opening(HARD)),
        (".verdict", "Par 11", lambda: tab.click_on("Change this morning")),
        (".verdict", "Par 8", resize),
    ]:
        seconds = tab.seconds_until(selector, text, step)
        assert seconds < 2, f"{text} took {seconds:.1f} s to show"

    # If each letter ran the solver again, forty would take twice as long as this allows.
    tab.evaluate("document.querySelector('.title input').focus()")
    seconds = tab.seconds_until(".verdict", "Par 8", type_title)
    assert seconds < 2, f"a title took {seconds:.1f} s to type"
    assert tab.evaluate("document.activeElement.value") == "hurry" * 8


def refuse_to_copy(tab):
    tab.evaluate("navigator.clipboard.writeText = () => Promise.reject(new Error('refused'))")
    tab.evaluate("document.execCommand = () => false")


def check_refused_copy(tab):
    """The link is shown instead, and a key that's typed in its field is no shortcut."""
    address = "/?title=Tea&flocks=little.1.1.a.hay_end"
    tab.open(address)
    refuse_to_copy(tab)
    tab.click_on("Copy link")
    while tab.evaluate("document.activeElement.value") != ORIGIN + address:
        time.sleep(0.1)
    tab.press("h")
    tab.shown()
    assert tab.text(".hint") is None and tab.text(".copied") == ""


def check_refused_position(tab):
    """The field goes with the position, and doesn't come back for the focus after an Undo."""
    address = "/?morning=4&sorties=common_end"
    tab.visit(address)
    refuse_to_copy(tab)
    tab.click_on("Copy position")
    while tab.evaluate("document.activeElement.value") != ORIGIN + address:
        time.sleep(0.1)
    tab.click_on("Flush the Kittiwakes")
    expect(tab, "a sortie", "2", FLOWN, "Sortie 2")
    tab.click_on("Undo")
    expect(tab, "Undo", "1", FLOWN, "Sortie 1")
    assert tab.text(".by-hand") is None


def check_long_position(tab):
    """The hardest morning, with about as many sorties as this server takes in an address."""
    link = f"{ORIGIN}/?flocks={HARD}&sorties={'herring_' * 8000}end"
    for text, step in [
        ("8000", lambda: tab.call("Page.navigate", url=link)),
        ("7999", lambda: tab.click_on("Undo")),
        ("8000", lambda: tab.click_on("Flush the Herring gulls")),
    ]:
        seconds = tab.seconds_until(".score dd", text, step)
        assert seconds < 2, f"{text} sorties took {seconds:.1f} s to show"
    tab.evaluate("navigator.clipboard.writeText = async text => { window.copied = text }")
    tab.click_on("Copy position")
    tab.shown()
    assert tab.evaluate("window.copied") == link

    # Those sorties are now kept, and have to be flown again to ask about them, or to go back to them.
    other = link.replace("herring_", "", 2)
    for selector, text, step in [
        (".score dd", "7998", lambda: tab.call("Page.navigate", url=other)),
        ("dialog h2", "Replace your own game?", lambda: tab.click_on("Undo")),
        ("dialog h2", None, lambda: tab.click_on("Keep my game")),
        (".total", "0 of 54 feathers", lambda: tab.click_on("Mornings")),
        (".score dd", "8000", lambda: tab.click(".made [aria-current]")),
    ]:
        seconds = tab.seconds_until(selector, text, step)
        assert seconds < 2, f"{text} took {seconds:.1f} s to show"


def emulate(tab, forced_colors, scheme):
    media = {"forced-colors": forced_colors, "prefers-color-scheme": scheme, "prefers-reduced-motion": "reduce"}
    tab.call("Emulation.setEmulatedMedia", features=[{"name": n, "value": v} for n, v in media.items()])


def expect_feathers(tab, selector, counts):
    """An earned feather stands out as text should. Any other is fainter than WCAG lets a sign be."""
    tab.shown()
    tab.evaluate("document.getAnimations().forEach(it => it.finish())")
    png = tab.call("Page.captureScreenshot")["data"]
    contrasts = tab.evaluate(f"({FEATHER_CONTRASTS})('{png}', '{selector}')")
    seen = ["".join("x" if it >= 4.5 else "." if it < 3 else "?" for it in one) for one in contrasts]
    wanted = [("x" * count).ljust(3, ".") for count in counts]
    assert seen == wanted, f"{selector} shows {seen} and not {wanted}"


def check_one_feather(tab):
    tab.open("/?morning=1")
    for species in ["Kittiwakes"] * 6 + ["Herring gulls"]:
        for _ in range(2):
            tab.tap(row(species))
    expect_feathers(tab, ".award .feathers", [1])
    tab.click_on("Next morning")
    while tab.text(".caption") != "Morning 2 of 18":
        time.sleep(0.05)
    tab.click_on("Mornings")
    expect_feathers(tab, "dialog .feathers", [1] + [0] * 23)
    assert tab.text(".total") == "1 of 54 feathers"


def check_all_feathers(tab):
    """Each count, for the season, the dates and a made morning, whether or not it's the open one."""
    flocks = "little.1.1.a.hay_end"
    tab.open(f"/?flocks={flocks}")
    today = tab.evaluate("document.querySelector('[aria-label=Today]').search.split('=')[1]")
    best = {"morning 1": 1, "morning 2": 2, "morning 3": 3, f"day {today}": 2, f"made {flocks}": 1}
    tab.evaluate(f"localStorage['falconer-logbook'] = '{json.dumps({'best': best})}'")
    tab.visit("/?morning=2")
    tab.click_on("Mornings")
    expect_feathers(tab, ".feathers", [1, 2, 3] + [0] * 15 + [2] + [0] * 5 + [1])


class Site(http.server.SimpleHTTPRequestHandler):
    def log_message(self, *_):
        pass


def give_up(*_):
    raise TimeoutError("the page never answered")


signal.signal(signal.SIGALRM, give_up)
signal.alarm(240)
site = functools.partial(Site, directory=os.environ["SITE"])
server = http.server.ThreadingHTTPServer(("127.0.0.1", 0), site)
threading.Thread(target=server.serve_forever, daemon=True).start()
ORIGIN = f"http://127.0.0.1:{server.server_port}"

names = [os.environ.get("CHROME_PATH"), os.environ.get("CHROME"), "chromium", "google-chrome"]
program = next(name for name in names if name and shutil.which(name))
with tempfile.TemporaryDirectory(ignore_cleanup_errors=True) as profile:
    flags = ["--headless", "--remote-debugging-pipe", "--window-size=1280,900"]
    if os.geteuid() == 0:
        flags.append("--no-sandbox")  # Chromium won't start as root without this.
    command = ["sh", "-c", 'exec "$@" 3<&0 4>&1 >/dev/null 2>&1', "sh", program, *flags]
    chromium = subprocess.Popen(
        command + [f"--user-data-dir={profile}"], stdin=subprocess.PIPE, stdout=subprocess.PIPE
    )
    try:
        tab = Tab(chromium)
        for button in [row("Common gulls"), "[data-target=common]"]:
            # The browser counts a quick second tap as a double click.
            for can_hover, second_count in [(False, 1), (True, 1), (True, 2)]:
                check_stylus(tab, button, can_hover, second_count)
        check_hurrying_stylus(tab, row("Herring gulls"), slides_off=True)
        for button in [row("Herring gulls"), "[data-target=herring]"]:
            check_hurrying_stylus(tab, button, slides_off=False)
        check_back(tab)
        check_largest(tab)
        check_refused_copy(tab)
        check_refused_position(tab)
        check_long_position(tab)
        for forced_colors, scheme in [("none", "light"), ("active", "light"), ("active", "dark")]:
            emulate(tab, forced_colors, scheme)
            check_all_feathers(tab)
            check_one_feather(tab)
    finally:
        chromium.terminate()
        chromium.wait()
