// Reads the tags of an XML document in order, and skips everything between them. It works on bytes,
// because a test's captured output is often not valid UTF-8.

pub data Attribute { name: [u8], raw_value: [u8] }
pub data Element { name: [u8], attributes: List<Attribute> }

// `<a/>` is read as an open tag and then a close tag.
pub type Tag = open(Element) | close

// The document is cut off or isn't well formed. The tags before this point were whole.
pub data Broken {}

pub type Reader { rest: [u8], open_names: List<[u8]> = [], is_in_empty_element: Bool = false }

// With a zero byte, the document is in an encoding that can't be read, so it counts as broken.
const ends_name = ascii_set("\u{0} \t\r\n<>/=\"'")

// Returns the document in UTF-8, or none if it doesn't start with a byte-order mark of UTF-16.
pub fn from_utf16(document: [u8]) -> Text? {
  is_big_endian = document.be16(0) == byte_order_mark
  if not is_big_endian and document.le16(0) != byte_order_mark { return none }

  // One that's cut off may end with half a unit.
  units =
    document.chunks(2).filter_map(unit => if is_big_endian { unit.be16(0) } else { unit.le16(0) })
  Text.from_utf16(units)
}

const byte_order_mark = 0xfeff

pub fn Reader.new(document: [u8]) -> Reader { Reader { rest: document } }

// Returns the next tag, or none if the document ends with every element closed.
pub fn Reader.next_tag(edit self) -> Tag? {
  if replace(edit @is_in_empty_element, false) { return :close }

  loop {
    (_, some(markup)) = @rest.cut('<') else {
      if not @open_names.is_empty() { fail Broken {} }
      return none
    }

    @rest = markup

    if @eat("!--") {
      @skip_past("-->")
    } else if @eat("![CDATA[") {
      @skip_past("]]>")
    } else if @eat("?") {
      @skip_past("?>")
    } else if @eat("!") {
      @skip_past(">")
    } else if @eat("/") {
      name = @read_name()
      if not @eat(">") or @open_names.pop() != name { fail Broken {} }
      return :close
    } else {
      return :open(@read_element())
    }
  }
}

fn Reader.read_element(edit self) -> Element {
  name = @read_name()
  var attributes = List<Attribute>()
  loop {
    if @eat("/>") {
      @is_in_empty_element = true
      break
    }

    if @eat(">") {
      @open_names.push(name)
      break
    }

    attributes.push(@read_attribute())
  }

  Element { name, attributes }
}

fn Reader.read_attribute(edit self) -> Attribute {
  name = @read_name()
  if not @eat("=") { fail Broken {} }
  @rest = @rest.trim_start()
  quote: u8 = if @eat("\"") { '"' } else if @eat("'") { '\'' } else { fail Broken {} }
  (raw_value, some(after)) = @rest.cut(quote) else fail Broken {}
  @rest = after.trim_start()
  Attribute { name, raw_value }
}

// Reads a name and the spaces after it.
fn Reader.read_name(edit self) -> [u8] {
  size = @rest.find_in(ends_name) else fail Broken {}
  if size == 0 { fail Broken {} }
  name = @rest[..size]
  @rest = @rest[size..].trim_start()
  name
}

fn Reader.eat(edit self, prefix: Str) -> Bool {
  @rest = @rest.strip_prefix(prefix) else return false
  true
}

fn Reader.skip_past(edit self, end: Str) {
  (_, some(after)) = @rest.cut_bytes(end) else fail Broken {}
  @rest = after
}

pub fn Element.is_named(self, name: Str) -> Bool { @name == name.bytes }

// Returns an attribute's value, which is empty if the element doesn't have it.
pub fn Element.attribute(self, name: Str) -> Text {
  found = @attributes.first_where(attribute => attribute.name == name.bytes) else return ""
  unescape(found.raw_value.utf8_lossy())
}

// Replaces references such as `&lt;`. One that XML doesn't define is kept as it's written.
fn unescape(raw: Str) -> Text {
  var text = ""
  for index, piece in raw.split('&').list() {
    if index == 0 {
      text.add(piece)
    } else if piece.cut(';') is (reference, some(after)) and character_for(reference) is some(c) {
      text.push_char(c)
      text.add(after)
    } else {
      text.add("&{piece}")
    }
  }

  text
}

fn character_for(reference: Str) -> Char? {
  match reference {
    "lt" => '<'
    "gt" => '>'
    "amp" => '&'
    "quot" => '"'
    "apos" => '\''
    else => {
      number = try reference.strip_prefix("#")
      code = if number.strip_prefix("x") is some(hex) {
        try hex.parse_digits(16)
      } else {
        try number.parse_digits(10)
      }

      Char.of(try u32.of(code))
    }
  }
}
