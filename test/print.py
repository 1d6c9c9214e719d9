#!/usr/bin/env python3
# Prints pages from Chromium with its default settings, and measures them in the PDF.
import os, re, shutil, subprocess, sys, zlib

browser = shutil.which("chromium")
if not browser:
    with open(os.environ["SKIP_FILE"], "w") as reason:
        reason.write("Chromium isn't installed")
    sys.exit(0)


def printed(sheet):
    """Returns each sheet's size, and the size of a dot on the first, in millimeters."""
    flags = ["--headless", "--no-sandbox", "--user-data-dir=profile", "--print-to-pdf=sheet.pdf"]
    subprocess.run([browser, *flags, sheet], check=True, capture_output=True, timeout=60)
    with open("sheet.pdf", "rb") as file:
        pdf = file.read()
    os.remove("sheet.pdf")

    point = 25.4 / 72
    boxes = re.findall(rb"/MediaBox \[0 0 (\S+) (\S+)\]", pdf)
    sizes = [(float(width) * point, float(height) * point) for width, height in boxes]

    # The first shape's scale is the product of the transforms that are in force when it's filled.
    drawing = zlib.decompress(re.search(rb"stream\n(.*?)\nendstream", pdf, re.S)[1]).decode()
    scales = [(point, point)]
    for *numbers, operator in map(str.split, drawing.splitlines()):
        if operator == "f":
            return sizes, scales[-1]
        if operator == "q":
            scales.append(scales[-1])
        if operator == "Q":
            scales.pop()
        if operator == "cm":
            across, down = scales[-1]
            scales[-1] = (across * abs(float(numbers[0])), down * abs(float(numbers[3])))
    sys.exit(f"{sheet} printed blank")


def is_near(found, wanted):
    return all(abs(a / b - 1) <= 0.001 for a, b in zip(found, wanted))


with open("frame.svg", "w") as frame:
    frame.write('<svg viewBox="0 0 9 9"><circle cx="3" cy="4" r="2"/></svg>')

for page, card, dpi, paper in [
    ("A4", "105x148", 600, (210, 297)),
    ("A4", "210x148", 1200, (297, 210)),
    ("Letter", "105x148", 72, (215.9, 279.4)),
    ("Letter", "210x148", 203, (279.4, 215.9)),
]:
    options = f"--card {card} --line 0.25 --dpi {dpi} --page {page} --out card".split()
    subprocess.run([os.environ["PROGRAM"], "frame.svg", "frame.svg", *options], check=True)
    picture, overlay = printed("card/picture.svg"), printed("card/overlay.svg")
    assert picture == overlay, (picture, overlay)
    sizes, dot = picture
    assert len(sizes) == 1 and is_near(sizes[0], paper), sizes
    assert is_near(dot, (25.4 / dpi, 25.4 / dpi)), dot
