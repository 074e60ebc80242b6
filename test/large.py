#!/usr/bin/env python3
"""Prints a year-end report of 10,000 pages through the built program, twice: once sound, and once
with a total that's a cent out. Then it adds the report up by a layout, with one entry lost."""
import os
import pathlib
import subprocess

PAGES, ENTRIES = 10_000, 50


def money(cents):
    return f"{cents // 100:,}.{cents % 100:02}".rjust(20)


def report(wrong_page):
    total, pages = 0, []
    for page in range(1, PAGES + 1):
        lines = [f"GENERAL LEDGER   06/01/27   PAGE {page} OF {PAGES}\r______________"]
        lines.append(f"Brought forward{money(total + (page == wrong_page))}")
        for entry in range(ENTRIES):
            cents = page * 7919 + entry
            total += cents
            lines.append(f"Invoice {entry:07}{money(cents)}")
        lines.append("\r".join([f"Carried forward{money(total)}"] * 2))
        pages.append("\n".join(lines) + "\n\f")
    return pages


sound, damaged = report(None), report(9_999)
pathlib.Path("output").write_text("".join(f"\033[5i{page}\033[4i." for page in sound + damaged))
result = subprocess.run(
    [os.environ["PROGRAM"], "cat", "output"], stdin=subprocess.DEVNULL, capture_output=True, check=True
)
assert result.stdout == b"." * 2 * PAGES, result.stdout[:100]

folder = pathlib.Path("reports/general-ledger")
assert sorted(os.listdir(folder)) == ["0001", "0002-INCOMPLETE"], os.listdir(folder)
for name, pages in ("0001", sound), ("0002-INCOMPLETE", damaged):
    assert (folder / name / "printed.prn").read_bytes() == "".join(pages).replace("\n", "\r\n").encode()
assert (folder / "0001/report.txt").read_text().count("\f") == PAGES
assert "\n*** Page 9998 carries forward" in (folder / "0002-INCOMPLETE/report.txt").read_text()

pathlib.Path("layouts").write_text("report General ledger\ntext Details 1-15\nsum Amount 16-35\n")
lost = f"Invoice 0000007{money(9_999 * 7919 + 7)}\n"
pathlib.Path("output").write_text(f"\033[5i{''.join(sound).replace(lost, '')}\033[4i")
subprocess.run(
    [os.environ["PROGRAM"], "--layouts", "layouts", "cat", "output"], stdin=subprocess.DEVNULL, check=True
)
top = (folder / "0003-INCOMPLETE/report.txt").read_text().split("\n\n")[0].splitlines()
assert len(top) == 2 and top[1].startswith("*** On page 9999, Amount adds up to"), top
rows = [
    f"{page},Invoice {entry:07},{money(page * 7919 + entry).strip().replace(',', '')}\n"
    for page in range(1, PAGES + 1)
    for entry in range(ENTRIES)
    if (page, entry) != (9_999, 7)
]
sheet = (folder / "0003-INCOMPLETE/entries-INCOMPLETE.csv").read_text()
assert sheet == "Page,Details,Amount\n" + "".join(rows)
