"""Reads the text of a PDF that Chromium made, including any that can't be seen."""
import dataclasses
import re
import zlib


@dataclasses.dataclass
class Run:
    """Some text on one line. It's measured in points from the page's top left corner."""
    text: str
    left: float
    top: float
    bottom: float
    shows: bool  # It isn't transparent, cut off or painted over.

    def is_in(self, box):
        """Whether the top of its first letter is in the box, and whether the bottom is."""
        left, top, right, bottom = box
        return [left <= self.left + 1 <= right and top <= y <= bottom for y in (self.top, self.bottom)]


def pages_of(pdf):
    """Each page's runs, in the order that they're drawn."""
    objects = {number: body for number, body in re.findall(rb"(\d+) 0 obj\n(.*?)\nendobj", pdf, re.S)}
    pages = []
    for page in objects.values():
        if page.startswith(b"<</Type /Page\n"):
            height = float(re.search(rb"/MediaBox \[\S+ \S+ \S+ (\S+)\]", page)[1])
            pages.append([])
            content = objects[re.search(rb"/Contents (\d+)", page)[1]]
            draw(objects, content, pages[-1], State((1, 0, 0, -1, 0, height), (0, 0, 1e9, height)))
    return pages


def text_of(runs):
    """Without spaces, since a line's last one isn't drawn."""
    return squeezed("".join(run.text for run in runs))


def squeezed(text):
    return re.sub(r"\s", "", text)


@dataclasses.dataclass
class State:
    matrix: tuple
    clip: tuple
    opacity: float = 1


def stream_of(body):
    head, stream = body.removesuffix(b"\nendstream").split(b"stream\n", 1)
    return (zlib.decompress(stream) if b"/FlateDecode" in head else stream).decode("latin-1")


def letters_of(objects, font):
    table = stream_of(objects[re.search(rb"/ToUnicode (\d+)", font)[1]]).split("endcodespacerange")[1]
    letters = {}
    for first, last, to in re.findall(r"^<(\w+)> (?:<(\w+)> )?<(\w+)>$", table, re.M):
        for step in range(int(last or first, 16) - int(first, 16) + 1):
            letter = (int(to, 16) + step).to_bytes(len(to) // 2, "big").decode("utf-16-be")
            letters[f"{int(first, 16) + step:0{len(first)}X}"] = letter
    return letters


def draw(objects, content, runs, state):
    def place(x, y):
        a, b, c, d, e, f = state.matrix
        return a * x + c * y + e, b * x + d * y + f

    def bounds():
        xs, ys = zip(*path)
        left, top, right, bottom = state.clip
        return max(min(xs), left), max(min(ys), top), min(max(xs), right), min(max(ys), bottom)

    stack, path, fonts = [], [], {}
    for line in stream_of(content).splitlines():
        *given, operator = line.split()

        # Skia names each resource after its object, so /F15 is object 15.
        named = objects.get(given[0][2:].encode()) if given and given[0][0] == "/" else None
        if operator == "q":
            stack.append(dataclasses.replace(state))
        elif operator == "Q":
            state = stack.pop()
        elif operator == "cm":
            a, b, c, d, e, f = map(float, given)
            x, y = place(0, 0)
            (a, b), (c, d) = [(p - x, q - y) for p, q in (place(a, b), place(c, d))]
            state.matrix = (a, b, c, d, *place(e, f))
        elif operator == "gs" and b"/ca " in named:
            state.opacity = float(re.search(rb"/ca ([\d.]+)", named)[1])
        elif operator == "Do" and b"/Subtype /Form" in named:
            draw(objects, named, runs, dataclasses.replace(state))
        elif operator == "re":
            x, y, width, height = map(float, given)
            path += [place(x, y), place(x + width, y + height)]
        elif operator in ("m", "l", "c"):
            path.append(place(*map(float, given[-2:])))
        elif operator in ("W", "W*"):
            state.clip = bounds()
            path = []
        elif operator in ("f", "f*", "S", "B", "n"):
            if operator == "f" and path and state.opacity == 1:
                box = bounds()
                for run in runs:
                    run.shows &= not any(run.is_in(box))
            path = []
        elif operator == "Tf":
            size = float(given[1])
            letters = fonts.get(named) or fonts.setdefault(named, letters_of(objects, named))
        elif operator == "Tm":
            x, y = map(float, given[-2:])
            (left, top), (_, bottom) = place(x, y - 0.7 * size), place(x, y)
            runs.append(Run("", left, top, bottom, state.opacity > 0))
            runs[-1].shows &= all(runs[-1].is_in(state.clip))
        elif operator == "Tj":
            codes = re.findall("." * len(next(iter(letters))), given[-1].strip("<>"))
            runs[-1].text += "".join(letters.get(code, "?") for code in codes)
