#!/usr/bin/env python3
# Runs the built program, $PROGRAM, on a million segments with one exception and one blank, and
# reads the picture back with a real XML parser.
import os
import subprocess
import xml.etree.ElementTree as ElementTree

SEGMENTS = 1_000_000
STRAY = 765_432
BLANK = 123_456
SVG = "{http://www.w3.org/2000/svg}"

with open("state.csv", "w", encoding="utf-8") as table:
    table.write("Street,From,To,Precinct,Ward,Council,County,School & <Park>,Fire\n")
    for segment in range(SEGMENTS):
        ward = "" if segment == BLANK else segment // 1000
        school = 0 if segment == STRAY else segment // 2500
        table.write(
            f"Road {segment},1,99,{segment // 100},{ward},C{segment // 1000},"
            f"{segment // 50_000},{school},{segment % 7}\n"
        )

run = subprocess.run([os.environ["PROGRAM"], "state.csv"], capture_output=True, check=True)
assert run.stderr == b"nest: Ward is blank on 1 segment\n", run.stderr
picture = ElementTree.fromstring(run.stdout)


def links(style):
    groups = picture.iterfind(f".//{SVG}g[@class='{style}']")
    return {group.find(f"{SVG}title").text for group in groups} - {"Example"}


assert links("solid") == {"Precinct nests in Ward = Council", "Ward = Council nests in County"}
assert links("dashed") == {
    "Precinct almost nests in School & <Park>",
    "School & <Park> almost nests in County",
}

lines = [text.text for text in picture.iter(f"{SVG}text")]
for expected in [
    f"Precinct {STRAY // 100}",
    f"Road {STRAY} 1–99 (row {STRAY + 2})",
    f"Road {BLANK} 1–99 (row {BLANK + 2})",
    "Fire",
]:
    assert expected in lines, expected
