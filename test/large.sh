#!/bin/sh
# Merges five exports of 20,000 links each, in which every folder has been renamed, and one that's
# nested 1,000 deep. The result is checked here without any of the program's code.
set -eu

python3 - <<'PY'
for export in range(5):
    with open(f"{export}.html", "w") as out:
        out.write("<DL><p>\n")
        for folder in range(1000):
            out.write(f"<DT><H3>Folder {folder} of {export}</H3>\n<DL><p>\n")
            for page in range(export, export + 20):
                out.write(
                    f'<DT><A HREF="https://x.example/{folder}/{page}?utm_id={export}"'
                    f' ADD_DATE="{1000 - export}" ICON="data:image/png;base64,{"A" * 600}">Page</A>\n'
                )
            out.write("</DL><p>\n")

# For --keep-first: each folder under an old name, with three of its links and a stale form of one.
with open("stale.html", "w") as out:
    for folder in range(1000):
        links = [f"https://x.example/{folder}/{page}" for page in range(3)]
        links.append(f"http://www.x.example/{folder}/0/")
        anchors = "".join(f'<DT><A HREF="{link}">A longer title</A>\n' for link in links)
        out.write(f"<DT><H3>Old {folder}</H3><DL>{anchors}</DL>\n")

with open("deep.html", "w") as out:
    out.write("<H3>Deeper</H3><DL>" * 1000 + '<A HREF="https://deep.example/">Deep</A>')
PY

"$PROGRAM" 0.html 1.html 2.html 3.html 4.html deep.html --out merged.html > report

python3 - <<'PY'
import re

merged = open("merged.html").read()
links = re.findall(r'x\.example/(\d+)/(\d+)\S* ADD_DATE="(\d+)"', merged)
expected = [(folder, page, 1000 - min(page, 4)) for folder in range(1000) for page in range(24)]
assert [tuple(map(int, link)) for link in links] == expected
assert re.findall(r">Folder (\d+) of (\d)<", merged) == [(str(n), "0") for n in range(1000)]
assert merged.count(">Deeper<") == 1000 and merged.count("deep.example") == 1
assert open("report").read().count("\n    folded ") == 100_000 - 24_000
PY

"$PROGRAM" 0.html stale.html 1.html 2.html 3.html 4.html deep.html --keep-first --out kept.html \
  > report

python3 - <<'PY'
import re

kept, report = open("kept.html").read(), open("report").read()
items = re.findall(r">(Folder \d+ of \d|Old \d+)<|x\.example/(\d+/\d+/?)", kept)
pages = [*range(20), "0/", *range(20, 24)]
expected = [
    item for n in range(1000) for item in [f"Folder {n} of 0", *(f"{n}/{page}" for page in pages)]
]
assert [folder or link for folder, link in items] == expected
assert kept.count(">A longer title<") == 1000

moves = re.findall(r"/Old (\d+) to /Folder (\d+) of 0, which had 3 of its 4 links\n", report)
assert moves == [(str(n), str(n)) for n in range(1000)]
added = report.split("\nLinks added:\n")[1].split("\n\n")[0].splitlines()
assert len(added) == 5001
for n, line in enumerate(added[:1000]):
    assert line.endswith(f"in /Folder {n} of 0, and looks like https://x.example/{n}/0"), line
PY

"$PROGRAM" 0.html stale.html 1.html 2.html 3.html 4.html deep.html --keep-first --sort \
  --out sorted.html > sorted-report
cmp report sorted-report

# In each folder, one link is "A longer title", and the 24 that are called "Page" tie.
python3 - <<'PY'
import re

kept, ordered = open("kept.html").read(), open("sorted.html").read()
assert sorted(ordered.splitlines()) == sorted(kept.splitlines())
items = re.findall(r">(Deep|Deeper|Folder \d+ of \d)<|x\.example/(\d+/\d+/?)", ordered)
expected = ["Deeper"] * 1000 + ["Deep"]
for n in sorted(range(1000), key=str):
    expected += [f"Folder {n} of 0", *(f"{n}/{page}" for page in ["0/", *range(24)])]
assert [title or link for title, link in items] == expected
PY

# Each of 20,000 live bookmarks has a description with markup, and a copy with another feed in the
# first export's trash. One more description has 50,000 list items.
python3 - <<'PY'
def row(n, feed, title):
    return f'<DT><A HREF="https://x.example/{n}" FEEDURL="{feed}{n}">{title}</A>\n'

with open("deleted.html", "w") as out:
    rows = "".join(row(n, "old", "x.example/old/page.html") for n in range(20_000))
    out.write(f"<DL><DT><H3>Trash</H3><DL>{rows}</DL></DL>")

with open("used.html", "w") as out:
    rows = "".join(row(n, "new", "News") + f"<DD>{n}<p>a</p>\rb<hr>c\n" for n in range(20_000))
    out.write(f"<DL><DT><H3>Feeds</H3><DL>{rows}</DL>")
    out.write('<DT><A HREF="https://list.example/">List</A><DD>' + "<li>x</li>" * 50_000 + "</DL>")
PY

"$PROGRAM" deleted.html used.html --out feeds.html > report

python3 - <<'PY'
import re

saved, report = open("feeds.html").read(), open("report").read()
assert re.findall(r"<H3>(\w+)", saved) == ["Feeds"]
links = re.findall(r'FEEDURL="new(\d+)">News</A>\s*<DD>\1&#10;a&#10;b&#10;c\n', saved)
assert links == [str(n) for n in range(20_000)]
assert re.findall(r'keeps "new(\d+)" and loses "old\1"\n', report) == links
assert "<DD>" + "&#10;".join(["x"] * 50_000) + "\n" in saved
PY
