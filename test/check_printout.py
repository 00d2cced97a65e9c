# Compares an SVG file with the PDF that Chromium printed from it. printing.sh runs this.
import re
import sys
import zlib

MM_PER_POINT = 25.4 / 72
PAPERS = {"letter": (216, 279), "A4": (210, 297)}

# The title's size in points, and the millimeters from a sheet's top to its title and its footer.
TITLE_POINTS, TITLE_Y, FOOTER_Y = 29.5, 19, 270


def pages_in(pdf):
    """Yields each page's width and height in points, and the commands that draw it."""
    objects = dict(re.findall(rb"(?s)(\d+) 0 obj(.*?)endobj", pdf))
    for page in objects.values():
        if b"/Type /Page\n" in page:
            width, height = map(float, re.search(rb"/MediaBox \[0 0 (.*?)\]", page)[1].split())
            contents = objects[re.search(rb"/Contents (\d+)", page)[1]]
            yield width, height, zlib.decompress(contents.split(b"stream\n", 1)[1]).decode()


def texts_in(commands, height):
    """Yields each text's size in points, and the millimeters from the paper's top to it."""
    scale, origin, saved = 1, 0, []  # Nothing is turned, so heights need only these.
    for *values, command in map(str.split, commands.splitlines()):
        if command == "q":
            saved.append((scale, origin))
        elif command == "Q":
            scale, origin = saved.pop()
        elif command == "cm":
            scale, origin = scale * float(values[-3]), origin + scale * float(values[-1])
        elif command == "Tf":
            size = float(values[-1])
        elif command == "Tm":
            yield size * abs(scale), (height - origin - scale * float(values[-1])) * MM_PER_POINT


def check(is_right, problem):
    if not is_right:
        sys.exit(f"{pdf_name}: {problem}")


svg_name, pdf_name, paper = sys.argv[1:]
sheets = open(svg_name, encoding="utf-8").read().split("<rect width=")[1:]
pages = list(pages_in(open(pdf_name, "rb").read()))
check(len(pages) == len(sheets), f"{len(sheets)} sheets take {len(pages)} pieces of paper")
for number, (sheet, (width, height, commands)) in enumerate(zip(sheets, pages), 1):
    paper_size = (round(width * MM_PER_POINT), round(height * MM_PER_POINT))
    check(paper_size == PAPERS[paper], f"the paper is {paper_size} mm")

    sizes, places = zip(*texts_in(commands, height))
    check(len(sizes) == len(re.findall(r"<text[^>]*>[^<]", sheet)), f"sheet {number} isn't whole")
    check(round(sizes[0], 1) == TITLE_POINTS, f"sheet {number} isn't at full size")
    check(min(sizes) >= 6, f"sheet {number} has type of {min(sizes)} points")

    # Chromium rounds A4's height, so each sheet of a lone key is a third of a millimeter higher
    # than the last.
    is_in_place = abs(min(places) - TITLE_Y) < 2 and abs(max(places) - FOOTER_Y) < 2
    check(is_in_place, f"sheet {number} runs from {min(places)} to {max(places)} mm")
