#!/usr/bin/env python3
# Runs the built program, $PROGRAM, on a million segments whose wards and precincts are numbered by
# city, with one annexation, and reads the picture and the list of strays back with real parsers.
import csv
import os
import subprocess
import xml.etree.ElementTree as ElementTree

SEGMENTS = 1_000_000
IN_CITIES = 600_000
ANNEXED = range(765_432, 765_435)
SVG = "{http://www.w3.org/2000/svg}"

with open("state.csv", "w", encoding="utf-8") as table:
    table.write("Street,Precinct,Ward,City,School\n")
    for segment in range(SEGMENTS):
        if segment < IN_CITIES:
            cells = (segment // 100 % 10, segment // 1000 % 5, segment // 5000)
        else:
            cells = (segment // 100, "", 0 if segment in ANNEXED else "")
        table.write(f"Road {segment},{','.join(map(str, cells))},{segment // 200}\n")

options = ["--per", "Precinct=Ward", "--per", "Ward=City", "--strays", "strays.csv"]
run = subprocess.run([os.environ["PROGRAM"], "state.csv", *options], capture_output=True, check=True)
picture = ElementTree.fromstring(run.stdout)


def links(style):
    groups = picture.iterfind(f".//{SVG}g[@class='{style}']")
    return {group.find(f"{SVG}title").text for group in groups} - {"Example"}


assert links("solid") == {"Precinct nests in School", "Ward nests in City"}
assert links("dotted") == {
    "School nests in Ward where there is one",
    "Precinct nests in City where there is one",
}
assert links("dashed") == {"School almost nests in City where there is one"}

lines = [text.text for text in picture.iter(f"{SVG}text")]
for expected in [
    "10,001 districts, per Ward",
    f"School {ANNEXED[0] // 200}",
    "197 segments with no City",
    *(f"Road {segment} (row {segment + 2})" for segment in ANNEXED),
]:
    assert expected in lines, expected

with open("strays.csv", encoding="utf-8", newline="") as strays:
    assert list(csv.reader(strays))[1:] == [
        ["1", f"School {segment // 200}", str(segment + 2), f"Road {segment}", "City 0", "no City"]
        for segment in ANNEXED
    ]
