#!/usr/bin/env python3
"""Prints the built program's pages to PDF with Chromium. Each has to come out as one page of its
own size. It runs in an empty folder."""
import os
import pathlib
import re
import shutil
import subprocess
import sys
import tempfile

CHROMIUM = shutil.which("chromium")
if not CHROMIUM:
    pathlib.Path(os.environ["SKIP_FILE"]).write_text("Chromium isn't installed")
    sys.exit()


def printed_sizes(page):
    """Returns the width and the length of each page of the PDF, in mm."""
    pdf = page.with_suffix(".pdf")
    as_root = ["--no-sandbox"] if os.geteuid() == 0 else []  # Chromium has no sandbox for root.
    subprocess.run([CHROMIUM, "--headless", *as_root, f"--user-data-dir={page.parent / 'profile'}",
                    f"--print-to-pdf={pdf}", page], check=True, capture_output=True, timeout=120)
    boxes = re.findall(rb"/MediaBox \[0 0 ([\d.]+) ([\d.]+)\]", pdf.read_bytes())
    return [tuple(round(float(points) * 25.4 / 72) for points in box) for box in boxes]


def check(arguments):
    """Prints the worksheet and the key, and returns their length in mm."""
    with tempfile.TemporaryDirectory() as folder:
        pages = [pathlib.Path(folder, name) for name in ("p.svg", "k.svg")]
        subprocess.run([os.environ["PROGRAM"], *arguments.split(), "--out", pages[0], "--key", pages[1]],
                       check=True)
        length = int(re.search(r'width="210mm" height="(\d+)mm"', pages[0].read_text("utf-8"))[1])
        for page in pages:
            sizes = printed_sizes(page)
            assert sizes == [(210, length)], f"{arguments}: {length} mm is printed as {sizes}"
    return length


assert check("C4 F4 E4 F4 A4 G4 --scale F --rhythm q,q.,e,q,q,q. --first-beat 4 --cadence --seed 3") == 333
assert check("C4 D4 E4 G4 D4 --seed 1") == 297

# Millimeters aren't whole pixels or points, so rounding could spill some lengths onto a second page.
lengths = {check(f"C4 D4 E4 G5 D4 --meter 3/4 --echoes {count} --seed {count}") for count in (4, 7, 12, 30)}
assert len(lengths) == 4
assert check("C4 D4 E4 G4 D4 C4 --rhythm w,w,w,w,w,w --echoes 100 --near-misses 100 --seed 1") > 5000
