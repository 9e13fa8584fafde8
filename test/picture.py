#!/usr/bin/env python3
"""Reads the built program's picture with a real XML parser, and compares it with the summary."""
import os
import re
import subprocess
import xml.etree.ElementTree as ElementTree

run = subprocess.run([os.environ["PROGRAM"]], capture_output=True, text=True, check=True)
svg = ElementTree.fromstring(run.stdout)
assert svg.tag == "{http://www.w3.org/2000/svg}svg"

ids = {element.get("id"): element for element in svg.iter() if element.get("id")}
for name in re.findall(r"(?:href='|url\()#([\w-]+)", run.stdout):
    assert name in ids, f"nothing has the id {name}"


def marks(night, kind):
    return sum(element.get("class") == kind for element in ids[f"mat-{night}"].iter())


stops, cold = map(int, re.search(r"(\d+) stops, .* (\d+) of \d+ patches", run.stderr).groups())
assert stops > 0 and cold > 0
assert (marks("Hurried", "stop"), marks("Hurried", "cold")) == (stops, cold)
assert (marks("Steady", "stop"), marks("Steady", "cold")) == (0, 0)
