"""The Python side of tokens.stet."""
import codecs
import html
import html.entities
import re
from html.parser import HTMLParser

from stet import BrokenTag, HiddenTag, Tag, Token, UnknownEncoding

COMPLETE_REFERENCE = re.compile(r"&(?:#[0-9]+|#[xX][0-9a-fA-F]+|([a-zA-Z][a-zA-Z0-9]*));")
NEEDS_QUOTES = re.compile("[<\"']")
UNQUOTED_VALUE = re.compile(r"""=+\s*(?:"[^"]*"|'[^']*'|([^\s>]*))""")
BOOKMARK_TAG = re.compile(r"</?(?:a|h3|dl|dt|dd)[\s/>]", re.IGNORECASE)
LIST_TAG = re.compile(r"<dl[\s>]", re.IGNORECASE)
BOOKMARK_ROW = re.compile(r"<dt>\s*<(?:a|h3)[\s>]", re.IGNORECASE)
ADDRESS_ATTRIBUTE = re.compile(r"href\s*=", re.IGNORECASE)
DECLARED_ENCODING = re.compile(rb"<meta\s[^<>]*charset\s*=\s*[\"']?([\w-]+)", re.IGNORECASE)

# Browsers read each of these as the larger encoding that Windows wrote under its name.
LARGER_ENCODINGS = {
    "ascii": "cp1252",
    "iso8859-1": "cp1252",
    "iso8859-9": "cp1254",
    "iso8859-11": "cp874",
    "tis-620": "cp874",
    "shift_jis": "cp932",
    "euc_kr": "cp949",
    "gb2312": "gb18030",
    "gbk": "gb18030",
}


def declared_encoding(contents):
    match = DECLARED_ENCODING.search(contents)
    if not match:
        return None
    try:
        name = codecs.lookup(match.group(1).decode("ascii")).name
    except LookupError:
        return None
    return LARGER_ENCODINGS.get(name, name)


def encodings_to_try(contents):
    if contents.startswith((codecs.BOM_UTF16_LE, codecs.BOM_UTF16_BE)):
        return ["utf-16"]
    if contents.startswith(codecs.BOM_UTF8):
        return ["utf-8-sig"]

    declared = declared_encoding(contents)
    if declared is None:
        return ["utf-8"]

    # These switch between character sets with an escape, in bytes that are valid UTF-8 too.
    if declared.startswith("iso2022") and b"\x1b" in contents:
        return [declared]

    # UTF-8 goes first, since an editor that converts a file leaves its old declaration.
    return ["utf-8", declared]


def decode(contents):
    contents = bytes(contents)
    for encoding in encodings_to_try(contents):
        try:
            text = contents.decode(encoding)
            text.encode("utf-8")  # Some codecs let half of a surrogate pair through.
            return text
        except (LookupError, UnicodeError):
            continue
    raise UnknownEncoding()


def decode_attribute(value):
    """Decodes only whole references. Chrome doesn't escape the "&" in "?a=1&copy=2"."""
    if "&" not in value:
        return value

    def replacement(match):
        name = match.group(1)
        if name is None:
            return html.unescape(match.group())
        return html.entities.html5.get(name + ";", match.group())

    return COMPLETE_REFERENCE.sub(replacement, value)


def swallows_a_tag(name, value):
    """Whether a value has run on past a missing quote."""
    if name == "href" and value.lower().startswith(("javascript:", "data:")) and "\n" not in value:
        # A bookmarklet may have tags of its own, but a row belongs to the list that it's in.
        row = BOOKMARK_ROW.search(value)
        return row is not None and not LIST_TAG.search(value, 0, row.start())
    return BOOKMARK_TAG.search(value) is not None


def strands_an_address(tag, attrs):
    """Whether a tag looks like a link's, but may have an address where it wouldn't be read."""
    names = {name for name, _ in attrs}
    addresses = {value for name, value in attrs if name == "href"}
    if tag != "a":
        return "href" in tag or "=" in tag or ("href" in names and tag not in ("base", "link"))
    if addresses:
        return len(addresses) > 1 or None in addresses
    return "feedurl" not in names and not names <= {"id", "name"}


class Collector(HTMLParser):
    def __init__(self):
        super().__init__()
        self.tokens = []
        self.is_in_empty_anchor = False

    def broken_tag(self):
        line, _ = self.getpos()
        return BrokenTag(line)

    def set_cdata_mode(self, *args, **kwargs):
        """Does nothing, so that a "<script>" in a title can't hide the links that follow it."""

    def check_closed(self, start, end):
        """Refuses markup that has run on to the end of the next tag, or was once a link's tag."""
        inside = self.rawdata[start + 1 : max(end, 0)]
        if "<" in inside or ADDRESS_ATTRIBUTE.search(inside):
            raise self.broken_tag()
        return end

    def parse_endtag(self, start):
        return self.check_closed(start, super().parse_endtag(start))

    def parse_pi(self, start):
        return self.check_closed(start, super().parse_pi(start))

    def parse_html_declaration(self, start):
        return self.check_closed(start, super().parse_html_declaration(start))

    def parse_comment(self, start):
        # A "<!--" in one title and a "-->" in a later one would hide everything between them.
        end = super().parse_comment(start)
        if BOOKMARK_TAG.search(self.rawdata, start, max(end, 0)):
            line, _ = self.getpos()
            raise HiddenTag(line)
        return end

    def handle_decl(self, decl):
        self.tokens.append(Token.doctype(decl))

    def check_value(self, name, value):
        """Refuses a value with a "<" or a quote in it, unless it's properly quoted."""
        unquoted = "".join(UNQUOTED_VALUE.findall(self.get_starttag_text()))
        if NEEDS_QUOTES.search(unquoted) or swallows_a_tag(name, value):
            raise self.broken_tag()

    def handle_starttag(self, tag, attrs):
        if "<" in tag or strands_an_address(tag, attrs):
            raise self.broken_tag()

        attributes = []
        for name, value in attrs:
            if NEEDS_QUOTES.search(name):
                raise self.broken_tag()
            if value and ("<" in value or '"' in value or "'" in value):
                self.check_value(name, value)
            attributes.append((name, decode_attribute(value or "")))

        # The garbage collector stops looking at a tuple of strings, but would revisit every list.
        self.tokens.append(Token.start(Tag(tag, tuple(attributes))))
        self.is_in_empty_anchor = tag == "a" and not dict(attributes).get("href")

    def handle_endtag(self, tag):
        self.is_in_empty_anchor = False
        self.tokens.append(Token.end(tag))

    def handle_data(self, data):
        # The parser passes a tag that it can't read as text, and the rest of one that ended early.
        if re.match("<[a-zA-Z]", data) or (self.is_in_empty_anchor and ">" in data):
            raise self.broken_tag()

        # A link's tag that has lost its start is text too. Browsers escape any ">" in a title.
        if ">" in data and (rest := ADDRESS_ATTRIBUTE.search(data, 0, data.rfind(">"))):
            line, _ = self.getpos()
            raise BrokenTag(line + data.count("\n", 0, rest.start()))

        self.tokens.append(Token.text(html.unescape(data)))


def tokenize(source):
    collector = Collector()

    # html.parser would turn "?a=1&copy=2" into "?a=1©=2". With every "&" escaped, it passes on
    # text and values as they were written, and the collector decodes them.
    collector.feed(source.replace("&", "&amp;"))

    # The parser holds back a tag or a comment that never ends.
    if collector.rawdata.startswith("<"):
        raise collector.broken_tag()

    collector.close()
    return collector.tokens
