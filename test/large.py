#!/usr/bin/env python3
# Runs the built program, $PROGRAM, on large files of awkward shapes. Each picture has to be
# well-formed XML, with the counts that the file was made to have.
import os
import subprocess
import xml.etree.ElementTree as ET
from collections import Counter

SVG = "{http://www.w3.org/2000/svg}"


def check(name, rows, expected_counts, expected_cards, broken_lines=(), error_pages=()):
    with open("in.csv", "w", encoding="utf-8") as out:
        out.write("url,timestamp,status,location\n")
        for path, status, location in rows:
            out.write(f"http://a.org{path},2010-01-01,{status},{location}\n")
    command = [os.environ["PROGRAM"], "in.csv", "--on", "2012-01-01", "-o", "out.svg"]
    command += [f"--error-page=http://a.org{path}" for path in error_pages]
    run = subprocess.run(command, stderr=subprocess.PIPE, text=True, timeout=60)
    assert run.returncode == 0, (name, run.stderr[-500:])
    warned = [warning.split(": ")[1] for warning in run.stderr.splitlines()]
    assert warned == [f"line {line}" for line in broken_lines], (name, warned[:5])

    counts, cards = Counter(), 0
    for group in ET.parse("out.svg").iter(SVG + "g"):
        for count in group.findall(SVG + "text[@class='count']"):
            counts[group.get("class")] += int(count.text.replace(",", ""))
            cards += 1
    assert (counts, cards) == (expected_counts, expected_cards), (name, counts, cards)


n = 100_000
check("one fan", [(f"/x/{i}", 301, "/") for i in range(n)] + [("/", 200, "")], {"page": n + 1}, 1)
check("one chain", [(f"/x/{i}", 301, i + 1) for i in range(n)], {"unknown": n + 1}, 1)
check(
    "many small trees",
    [(f"/?p={i}", 301, f"/new/{i}") for i in range(n)]
    + [(f"/new/{i}", 404 if i % 4 == 0 else 200, "") for i in range(n)],
    {"page": n * 3 // 2, "dead_end": n // 2},
    2,
)
check(
    "many error pages",
    [(f"/?p={i}", 301, f"/new/{i}") for i in range(n)] + [(f"/new/{i}", 200, "") for i in range(n)],
    {"page": 2 * n - 2_000, "dead_end": 2_000},
    2,
    error_pages=[f"/new/{i}" for i in range(0, n, 100)],
)
check(
    "a fan for each reason to be unknown",
    [(f"/x/{i}", 301, ["", f"//A.org/x/{i}", "http:/b"][i % 3]) for i in range(n)],
    {"unknown": n},
    3,
    broken_lines=range(4, n + 2, 3),
)
check(
    "similar loops that sort either way",
    [(f"/{'az'[i % 2]}{i}", 302, f"/login?next={i}") for i in range(n)]
    + [(f"/login?next={i}", 302, f"/{'az'[i % 2]}{i}") for i in range(n)],
    {"endless": 2 * n},
    1,
)

# None of these can be folded.
n = 20_000
check("one ring", [(f"/x/{i}", 301, (i + 1) % n) for i in range(n)], {"endless": n}, 1)
check("a deep tree", [(f"/x/{i}", 301 + i % 2, i + 1) for i in range(n)], {"unknown": n + 1}, 1)
check("many sites", [(f"/{i}", 301, f"//h{i}.org") for i in range(n)], {"unknown": 2 * n}, n)

check("odd characters", [("/<b>&'\x01\uffffé", 301, "/]]>")], {"unknown": 2}, 1)
