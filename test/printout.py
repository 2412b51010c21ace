#!/usr/bin/env python3
"""Prints the built page to PDFs in Chromium, and reads back their sheets and their text.

A page test has no sheets of paper, and can't see the text that a PDF holds under the white.
"""
import functools, re, zlib
from chromium import course, license, open_page


def sheets_of(pdf):
    """The text of each sheet, seen or hidden. A PDF needn't hold its spaces, so there are none."""
    objects = dict(re.findall(r"(\d+) 0 obj\n(.*?)\nendobj", pdf.decode("latin-1"), re.S))

    def stream(number):
        head, body = objects[number].split("stream\n", 1)
        return zlib.decompress(body.encode("latin-1")).decode("latin-1") if "/FlateDecode" in head else body

    def linked(owner, key):
        return re.search(key + r" (\d+) 0 R", owner)[1]

    @functools.cache
    def letters(font):
        found = {}
        for line in stream(linked(objects[font], "/ToUnicode")).split("endcodespacerange")[1].splitlines():
            match re.findall(r"<(\w+)>", line):
                case [code, text]:
                    found[code] = bytes.fromhex(text).decode("utf-16-be")
                case [first, last, start]:
                    for step in range(int(last, 16) - int(first, 16) + 1):
                        found[f"{int(first, 16) + step:0{len(first)}X}"] = chr(int(start, 16) + step)
        return found

    # Chromium names a font, or a part that's drawn by itself, by its object's number.
    def text_of(number):
        text = ""
        for font, codes, part in re.findall(r"/F(\d+) [\d.]+ Tf|<(\w+)> Tj|/X(\d+) Do", stream(number)):
            if font:
                known = letters(font)
                width = len(next(iter(known)))
            elif codes:
                text += "".join(known[codes[at:at + width]] for at in range(0, len(codes), width))
            elif "/Subtype /Form" in objects[part]:
                text += text_of(part)
        return text

    sheets = [body for body in objects.values() if re.match(r"<</Type /Page\b", body)]
    return [squeezed(text_of(linked(sheet, "/Contents"))) for sheet in sheets]


def squeezed(text):
    return "".join(text.split()).replace("ﬁ", "fi").replace("ﬂ", "fl")


CPA, AGENT = license("CPA", "2027-12-31", 40), license("Agent", "2026-12-31", 20)
LEASES, PRIVATE = course("Leases", "2026-06-01", 8), course("Private matter", "2025-03-01", 2)


def a_report_is_printed_alone(tab):
    tab.restore([CPA, AGENT], [LEASES, PRIVATE])
    tab.open_report("CPA")
    sheets = sheets_of(tab.print())
    assert len(sheets) == 1 and "CPA" in sheets[0] and "Leases" in sheets[0], sheets
    others = [squeezed(it) for it in ("Agent", "Private matter", "Monthly pace")]
    assert not any(it in sheets[0] for it in others), sheets

    tab.close_report()
    page = "".join(sheets_of(tab.print()))
    assert all(it in page for it in others + [squeezed("32 h to go")]), page
    tab.erase()


def a_report_of_any_length_has_only_its_own_sheets(tab):
    others = [course(f"Other {at}", "2025-03-01", 1) for at in range(25)]

    # With 31 courses, the diagram just fills a sheet.
    for count in [*range(24), 31, 120]:
        own = [course(f"Lesson {at}.", "2026-06-01", 1) for at in range(count)]
        printouts = []
        for licenses, courses in [([CPA], own), ([AGENT, CPA], others + own)]:
            tab.restore(licenses, courses)
            tab.open_report("CPA")
            printouts.append(sheets_of(tab.print()))
            tab.close_report()
            tab.erase()

        alone, among_others = printouts
        assert among_others == alone and all(alone), (count, printouts)

        # Each course is in the table, and in the diagram.
        assert all("".join(alone).count(squeezed(it["title"])) >= 2 for it in own), (count, alone)


if __name__ == "__main__":
    with open_page("2027-01-08") as tab:
        a_report_is_printed_alone(tab)
        a_report_of_any_length_has_only_its_own_sheets(tab)
