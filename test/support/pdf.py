"""Reads the words of a PDF that Chromium made. It knows nothing of any other program's."""
import re
import zlib


def squeeze(text):
    """A PDF has no spaces where lines break, and has capitals wherever a style asked for them."""
    return "".join(text.split()).casefold()


def sheets(pdf):
    """The squeezed text of each sheet, in the order drawn."""
    objects = dict(re.findall(rb"(?ms)^(\d+) 0 obj\n(.*?)\nendobj$", pdf))

    def stream(owner, name):
        body = objects[re.search(name + rb" (\d+) 0 R", owner)[1]]
        return zlib.decompressobj().decompress(body.split(b"stream\n", 1)[1]).decode()

    def letters(font):
        """What each of a font's glyphs spells."""
        table, found = stream(font, b"/ToUnicode"), {}
        for rows in re.findall(r"(?s)beginbfchar(.*?)endbfchar", table):
            for glyph, text in re.findall(r"<(\w+)> <(\w+)>", rows):
                found[int(glyph, 16)] = bytes.fromhex(text).decode("utf-16-be")
        for rows in re.findall(r"(?s)beginbfrange(.*?)endbfrange", table):
            for row in re.findall(r"<(\w+)> <(\w+)> <(\w+)>", rows):
                first, last, letter = (int(it, 16) for it in row)
                found.update({first + i: chr(letter + i) for i in range(last - first + 1)})
        return found

    def read(sheet):
        fonts, text = dict(re.findall(rb"/(F\d+) (\d+) 0 R", sheet)), ""
        for name, glyphs in re.findall(r"/(F\d+) \S+ Tf|<(\w+)> Tj", stream(sheet, b"/Contents")):
            if name:
                font = objects[fonts[name.encode()]]
                spelling, digits = letters(font), 4 if b"/Type0" in font else 2
            for at in range(0, len(glyphs), digits):
                text += spelling[int(glyphs[at:at + digits], 16)]
        return squeeze(text)

    return [read(it) for it in objects.values() if it.startswith(b"<</Type /Page\n")]
