// Decodes HTML and splits it into tags and text with Python's html.parser. tokens.py answers the
// port.
import glue
import ./attributes { Attribute }

// The names of tags and attributes are in lower case, and character references are decoded.
pub data Tag { name: Text, attributes: List<Attribute> }

pub type Token = doctype(Text) | start(Tag) | end(Text) | text(Text)

// A tag that's cut off, is garbled or has a stray quote. It may hide a link, or a part of one.
pub data BrokenTag { line: Int }

// A comment that has a link's or a folder's tag in it. It may only be a title with "<!--" in it.
pub data HiddenTag { line: Int }

pub data UnknownEncoding {}

pub port Tokenizer {
  // Reads UTF-8, UTF-16 with a byte-order mark, or else the encoding that the file declares.
  decode(contents: [u8]) readonly -> Text fails UnknownEncoding

  tokenize(source: Str) readonly -> List<Token> fails BrokenTag | HiddenTag | glue.LibraryError
}
