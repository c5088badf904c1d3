#!/usr/bin/env python3
"""Reads the built program's pictures with Python's own XML and zlib, and tries large plans."""
import base64
import os
import pathlib
import re
import subprocess
import sys
import xml.etree.ElementTree as xml
import zlib

EXAMPLES = pathlib.Path(__file__).resolve().parent.parent / "examples"


def glaze(*arguments):
    command = [os.environ["PROGRAM"], *map(str, arguments)]
    return subprocess.run(command, check=True, stdout=subprocess.PIPE, encoding="utf-8").stdout


def png_rows(png):
    at, packed = 8, b""
    while at < len(png):
        end = at + 8 + int.from_bytes(png[at:at + 4], "big")
        assert zlib.crc32(png[at + 4:end]) == int.from_bytes(png[end:end + 4], "big")
        if png[at + 4:at + 8] == b"IDAT":
            packed += png[at + 8:end]
        at = end + 4
    return zlib.decompress(packed)


def svg_holds_the_ppm_and_the_report(example):
    report = glaze(example, "-o", "mug.ppm")
    assert glaze(example, "-o", "mug.svg") == report
    _, size, _, pixels = pathlib.Path("mug.ppm").read_bytes().split(b"\n", 3)
    assert size == b"1600 590" and len(pixels) == 1600 * 590 * 3

    page = xml.parse("mug.svg").getroot()
    png = base64.b64decode(page.find(".//{*}image").get("href").split(",")[1])
    rows = [pixels[at:at + 4800] for at in range(0, len(pixels), 4800)]
    assert png_rows(png) == b"".join(b"\0" + row for row in rows)
    texts = [(text.text or "").replace("\xa0", " ") for text in page.iterfind(".//{*}text")]
    assert texts[-len(report.splitlines()):] == report.splitlines()


def the_most_steps_and_crystals(width):
    lines = ["mug 2000 mm across 628 mm tall", "chance 1400", "start 1000"]
    lines += [f"tile {degrees} grows 2 mm/h" for degrees in range(1000, 1101, 10)]
    lines += ["ramp 1100 at 57000/h", "ramp 1000 at 57000/h"] * 500
    pathlib.Path("large.plan").write_text("\n".join(lines))
    report = glaze("large.plan", "--width", width, "-o", "large.svg")
    assert f"of {width * round(width * 628 / 6283.185):,} pixels" in report
    assert len(re.findall("heated|cooled", report)) == 1000
    os.remove("large.svg")


def the_most_changes_of_pace():
    lines = ["mug 80 mm across 90 mm tall", "chance 0", "seed 0 mm around 9 mm up", "start 0"]
    lines += ["tile 0 grows 0.001 mm/h", "tile 3000 grows 0.001 mm/h"]
    for at in range(3000):
        lines += [f"kiln heats {at} to {at + 1} at {1 + at % 2}/h"]
        lines += [f"kiln cools {at + 1} to {at} at {1 + at % 2}/h"]
    lines += ["ramp 3000 at full", "ramp 0 at 2/h"] * 500
    pathlib.Path("paces.plan").write_text("\n".join(lines))
    report = glaze("paces.plan", "--width", 200, "-o", "paces.ppm")
    assert len(re.findall("heated|cooled", report)) == 1000
    assert "the firing takes 2250000 h.\n" in report
    assert report.count("2250 h  full\n") == report.count("2250 h  slowed by 750 h\n") == 500


def many_bands_on_many_rows():
    lines = ["mug 1 mm across 2000 mm tall", "chance 1000", "tile 1000 grows 2 mm/h"]
    lines += ["start 1000", "hold 1 h"]
    lines += [f"unglazed {at / 1000} to 1000 mm up" for at in range(500_000)]
    lines += [f"unglazed {mm}.5 to {mm}.501 mm up" for mm in range(1000, 2000)]
    pathlib.Path("bands.plan").write_text("\n".join(lines))
    report = glaze("bands.plan", "--width", 44, "-o", "bands.ppm")
    _, size, _, pixels = pathlib.Path("bands.ppm").read_bytes().split(b"\n", 3)
    assert size == b"44 28008"

    # From the foot up, each row is 2,000,000 / 28,008 micrometers tall.
    expected = set(range(14004))
    for low in range(1_000_500, 2_000_000, 1000):
        expected |= {low * 28008 // 2_000_000, ((low + 1) * 28008 - 1) // 2_000_000}
    rows = [pixels[at:at + 132] for at in range(0, len(pixels), 132)][::-1]
    assert {at for at, row in enumerate(rows) if row == b"\xb8\x50\x3c" * 44} == expected
    assert f"({44 * len(expected):,} of 1,232,352 pixels)" in report.splitlines()[2]


svg_holds_the_ppm_and_the_report(EXAMPLES / "cobalt.plan")
svg_holds_the_ppm_and_the_report(EXAMPLES / "my-kiln.plan")
the_most_changes_of_pace()
many_bands_on_many_rows()
the_most_steps_and_crystals(int(sys.argv[1]) if len(sys.argv) > 1 else 4000)
