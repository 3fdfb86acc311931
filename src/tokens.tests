fn start(name: Str, attributes: List<Attribute> = []) -> Token { :start(Tag { name, attributes }) }

test "tags, attributes and text are split apart" {
  expect Tokenizer.tokenize(`<!DOCTYPE x><!-- <b> --><A HREF='u' ID=v Id=w FOLDED>Q &amp; A</A>`)
    == [
      :doctype("DOCTYPE x"),
      start("a", [("href", "u"), ("id", "v"), ("id", "w"), ("folded", "")]),
      :text("Q & A"),
      :end("a"),
    ]
}

test "an attribute's references are decoded once, and only if they're whole" {
  (written, decoded) = each(
    ("?a=1&amp;b=2", "?a=1&b=2"),
    ("?a=1&copy=2&region=eu&notify;", "?a=1&copy=2&region=eu&notify;"),
    ("&amp;amp;", "&amp;"),
    ("&#39;&#x41;&#10;&eacute;", "'A\né"),
  )
  expect Tokenizer.tokenize("<a href=\"{written}\">") == [start("a", [("href", decoded)])]
}

test "a script tag doesn't hide what follows it" {
  expect Tokenizer.tokenize("<script><a>") == [start("script"), start("a")]
}

test "a broken tag is refused, with its line" {
  broken = each(
    `<A HREF="http://cut.o`,
    `<A HREF="http://a/>A</A> <A HREF="http://b/">B</A>`,
    `<A HREF="javascript:say("hi")">A</A>`,
    `<!-- <A HREF="http://a/">A</A>`,
    "<A\u{0} HREF=a>",
    "<DD>if a<b then <A HREF=a>",
    "<DT<A HREF=a>",
    "<A HREF='a>A</A> <A HREF='b'>B</A>",
    "</DT <A HREF=a>",
    "1 <? 2 <A HREF=a>",
    "1 <! 2 <A HREF=a>",
    "<DT><A HREF=https://x.org/a<DT><A HREF=https://x.org/b>B</A></DL>",
    "<A HREF=a ADD_DATE=1<DT><A HREF=b>",
    "<A HREF=\n<DT><A HREF=b>",
    `<A HREF=a">A</A>`,
    `<A HREF="a>A</A><A HREF=b>12" > 1 foot</A>`,
    `<A HREF=a ICON="data:AA<DT><A HREF=b>12" > 1 foot</A>`,
    "<A HREF='javascript:go(\n<DT><A HREF=b>1' > 11 inches</A>",
    `<AHREF="a">A</A>`,
    `A HREF="a">A</A>`,
    `< HREF="a">A</A>`,
  )
  expect Tokenizer.tokenize("<DL>\n{broken}") fails BrokenTag { line: 2 }
}

test "an address in a garbled tag is refused, with its line" {
  garbled = each(
    `<A HRF="http://a/">A</A>`,
    `<A HREF http://a/>A</A>`,
    `<A >REF="http://a/">A</A>`,
    `<AREF="http://a/">A</A>`,
    `<B HREF="http://a/">A</A>`,
    `<DT A HREF="http://a/">A</A>`,
    `</A HREF="http://a/">A</A>`,
    `<!A HREF="http://a/">A</A>`,
    `<A HREF="http://a/" HREF="http://b/">B</A>`,
  )
  expect Tokenizer.tokenize("<DL>\n{garbled}") fails BrokenTag { line: 2 }
}

test "a bookmarklet that has lost its quote can't swallow the next link" {
  source = `<DL><DT><A HREF="javascript:go()>Go</A><DT><A HREF=b>12" > 1 foot</A>`
  expect Tokenizer.tokenize(source) fails BrokenTag { line: 1 }
}

test "a comment that hides a link or a folder is refused, with its line" {
  hidden = each("<A HREF=b>", "<a\nhref=b>", "</A>", "<H3>F", "<DL>", "</DL>")
  expect Tokenizer.tokenize("<DL>\n<!-- \n{hidden} -->") fails HiddenTag { line: 2 }
}

test "a value may have tags in it, if they can't have been bookmarks" {
  address = each(
    "javascript:document.write('<a href=x>y</a>')",
    "DATA:text/html,<dl><dt><a href=x>",
    "http://x.org/?q=<abbr>",
  )
  expect Tokenizer.tokenize("<a href=\"{address}\">") == [start("a", [("href", address)])]
}

test "markup that can't have been a bookmark is accepted" {
  source = each(
    `<LINK REL="icon" HREF="icon.png">`,
    `<A NAME="top">Top</A> > 1`,
    `<A HREF="" ADD_DATE="1">Nowhere</A>`,
    `<A HREF="a" HREF="a">The <a> tag</A>`,
  )
  expect not Tokenizer.tokenize(source).is_empty()
}

test "a title may be about links" {
  expect Tokenizer.tokenize("1 > 0: &lt;a href=&quot;#&quot;&gt;") == [:text(`1 > 0: <a href="#">`)]
}

fn declaring(encoding: Str) -> Text { "<META CONTENT=\"text/html; charset={encoding}\">" }

test "a file's encoding is found" {
  western = declaring("Windows-1252")
  japanese = declaring("Shift_JIS")
  expect Tokenizer.decode("\u{feff}é") == "é"
  expect Tokenizer.decode([0xff, 0xfe, 0xe9, 0]) == "é"
  expect Tokenizer.decode(concat([western, [0x80]])) == "{western}€"
  expect Tokenizer.decode(concat([japanese, [0x82, 0xa0]])) == "{japanese}あ"
  expect Tokenizer.decode("{western}é") == "{western}é"
}

test "an encoding isn't guessed" {
  head = each("", declaring("UTF-8"), declaring("nonsense"), declaring("base64"))
  expect Tokenizer.decode(concat([head, [0xe9]])) fails UnknownEncoding {}
}

test "a declared encoding means what it does to a browser" {
  (encoding, bytes, text): (Str, List<u8>, Str) = each(
    ("ISO-8859-1", [0x92], "’"),
    ("Shift_JIS", [0x87, 0x40], "①"),
    ("ISO-2022-JP", [0x1b, '$', 'B', 'F', '|', 0x1b, '(', 'B'], "日"),
  )
  expect Tokenizer.decode(concat([declaring(encoding), bytes])) == declaring(encoding) + text
}

test "one bad byte doesn't turn a file that's marked as UTF-8 into another encoding" {
  contents = concat(["\u{feff}", declaring("Windows-1252"), "é", [0xff]])
  expect Tokenizer.decode(contents) fails UnknownEncoding {}
}

// What follows the declaration, or none if the file is refused.
fn decoded_as(encoding: Str, bytes: [u8], mark: Str = "") -> Text? {
  text = Tokenizer.decode(concat([mark, declaring(encoding), bytes])) catch _ { return none }
  text.strip_prefix(declaring(encoding)) else panic("the declaration is ASCII")
}

test "each name that browsers take for a Windows encoding reads as that encoding" {
  (name, windows_name) = each(
    ("US-ASCII", "cp1252"),
    ("ISO-8859-1", "cp1252"),
    ("latin1", "cp1252"),
    ("ISO-8859-9", "cp1254"),
    ("ISO-8859-11", "cp874"),
    ("TIS-620", "cp874"),
    ("Shift_JIS", "cp932"),
    ("EUC-KR", "cp949"),
    ("GB2312", "gb18030"),
    ("GBK", "gb18030"),
  )
  for first in 0x80..=0xff {
    for second in [0x41, 0x60, 0xa4] {
      bytes = [u8(first), u8(second)]
      expect decoded_as(name, bytes) == decoded_as(windows_name, bytes)
    }
  }
}

test "a file that's marked as UTF-8 is that or is refused, whatever it declares" (bytes: List<u8>) {
  encoding = each("UTF-8", "ISO-8859-1", "Shift_JIS", "ISO-2022-JP")
  expect decoded_as(encoding, bytes, mark: "\u{feff}") == bytes.into_text()
}
