#!/usr/bin/env python3
"""Checks that buttons can be read. A page test can't ask for a color, so this takes a picture."""
import re
import struct
import subprocess
import sys
import zlib
from concurrent.futures import ThreadPoolExecutor

LEAST_CONTRAST = 4.5  # This is what WCAG asks of text.
EDGE = 4  # So many pixels at a button's edge may show what's behind its corners.

UNSAVED = 'tab.set_storage_full(true); tab.click("Flush the Herring gulls"); wait(4s)'
BUTTONS = 'css("button:enabled:not(.on-map), a.button")'

# Each scene has its steps, and the buttons to look at.
SCENES = {
    "unsaved": (UNSAVED, BUTTONS),
    "unsaved-dark": (f"tab.set_dark_mode(true); {UNSAVED}", BUTTONS),
    "unsaved-hover": (f'{UNSAVED}; tab.hover("Dismiss")', '"Dismiss"'),
    "damaged": ('tab.store(:local, "falconer-logbook", "?")', '"Dismiss"'),
    "maker": ('tab.click("Make")', 'css(".stage button, .flock:first-child button:enabled")'),
    "mornings": ('tab.click("Mornings")', 'css("dialog button, dialog [aria-current]")'),
}


def read_png(path):
    """Gives a function from x and y to a pixel's red, green and blue."""
    data = open(path, "rb").read()
    width, height, _, color_type = struct.unpack(">IIBB", data[16:26])
    step = {2: 3, 6: 4}[color_type]
    packed, at = b"", 8
    while at < len(data):
        size, kind = struct.unpack(">I4s", data[at : at + 8])
        if kind == b"IDAT":
            packed += data[at + 8 : at + 8 + size]
        at += size + 12

    # There's a margin of zeros above and to the left, for the filters to read.
    stream = iter(zlib.decompress(packed))
    rows = [[0] * (width + 1) * step]
    for _ in range(height):
        method, above, row = next(stream), rows[-1], [0] * step
        for i in range(width * step):
            left, up, corner = row[i], above[i + step], above[i]
            if method == 4:
                guess = min(left, up, corner, key=lambda near: abs(left + up - corner - near))
            else:
                guess = (0, left, up, (left + up) // 2)[method]
            row.append((next(stream) + guess) % 256)
        rows.append(row)
    return lambda x, y: rows[y + 1][(x + 1) * step :][:3]


def luminance(color):
    shares = [channel / 255 for channel in color]
    red, green, blue = [s / 12.92 if s <= 0.04045 else ((s + 0.055) / 1.055) ** 2.4 for s in shares]
    return 0.2126 * red + 0.7152 * green + 0.0722 * blue


def faults(name, steps, buttons):
    line = f'tab = open_tab("/"); {steps}; tab.screenshot("{name}"); tab.bounding_boxes({buttons})'
    output = subprocess.check_output(["stet", "eval", "site/src/app.stet", line], text=True)
    boxes = re.findall(r"x: ([\d.]+), y: ([\d.]+), width: ([\d.]+), height: ([\d.]+)", output)
    assert boxes, output
    pixel = read_png(f"tmp/screenshots/{name}.png")
    for box in boxes:
        left, top, width, height = [round(float(number)) for number in box]
        shades = [
            luminance(pixel(x, y))
            for x in range(left + EDGE, left + width - EDGE)
            for y in range(top + EDGE, top + height - EDGE)
        ]
        contrast = (max(shades) + 0.05) / (min(shades) + 0.05)
        if contrast < LEAST_CONTRAST:
            yield f"{name}: the button at ({left}, {top}) has a contrast of {contrast:.1f}"


with ThreadPoolExecutor(2) as pool:
    by_scene = pool.map(lambda name: list(faults(name, *SCENES[name])), SCENES)
found = [fault for scene in by_scene for fault in scene]
sys.exit("\n".join(found) or 0)
