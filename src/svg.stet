// Says whether a file is a sound SVG, by following its markup from start to end.
import scan { Scanner }

const namespace = "http://www.w3.org/2000/svg"
const name_ends = ascii_set(" \t\r\n<>/=\"'!?")
const word_ends = ascii_set(" \t\r\n>[\"'")

data Unsound {}

// Whether its outermost element is svg in the SVG namespace, every element is closed in order,
// every prefix is declared, and any XML declaration comes first.
pub fn is_sound(file: [u8]) -> Bool {
  text = decoded(file) else return false
  read_document(text) catch _ { return false }
  true
}

// Markup is ASCII, so Latin-1 can stand in for UTF-8 and for the older encodings.
fn decoded(file: [u8]) -> Text? {
  match file {
    [0xef, 0xbb, 0xbf, ..] => Text.from_latin1(file[3..])
    [0xff, 0xfe, ..] | [_, 0, ..] => from_utf16(file, pair => pair.le16(0))
    [0xfe, 0xff, ..] | [0, _, ..] => from_utf16(file, pair => pair.be16(0))
    else => Text.from_latin1(file)
  }
}

fn from_utf16(file: [u8], unit_of: fn([u8]) -> u16?) -> Text? {
  var units = List<u16>()
  for pair in file.chunks(2) { units.push(try unit_of(pair)) }
  Text(Text.from_utf16(units).trim_prefix("\u{feff}"))
}

fn read_document(text: Str) {
  var input = scan.new(text)
  if input.eat("<?xml") { _ = read_through(edit input, "?>") }
  skip_remarks(edit input)
  doctype = if input.eat("<!DOCTYPE") { read_doctype(edit input) } else { Doctype {} }
  skip_remarks(edit input)
  root = read_tag(edit input)
  if not is_svg_root(root, doctype, text.size) { fail Unsound {} }

  var scope = Scope { prefixes: doctype.prefixes }
  scope.enter(root)
  while not scope.open.is_empty() {
    _ = input.eat_until('<')
    if input.eat("</") {
      scope.leave(read_name(edit input))
      input.expect_token(">")
    } else if input.eat("<![CDATA[") {
      _ = read_through(edit input, "]]>")
    } else if not eat_remark(edit input) {
      scope.enter(read_tag(edit input))
    }
  }

  skip_remarks(edit input)
  input.expect_end()
}

fn is_svg_root(root: Tag, doctype: Doctype, file_size: Size) -> Bool {
  declaration: Text = match root.name.cut(':') {
    ("svg", none) => "xmlns"
    (prefix, some("svg")) => "xmlns:{prefix}"
    else => return false
  }

  given = root.attributes.first_where(attribute => attribute.name == declaration)?.value
  value = given else doctype.defaults.get(root.name)?.get(declaration) else return false
  doctype.expand(value, file_size) == namespace
}

// ## Elements

// A start tag. An empty one, such as <g/>, is its own end tag.
data Tag { name: Str, attributes: List<Attribute>, is_empty: Bool }
data Attribute { name: Str, value: Str }

fn Attribute.declared_prefix(self) -> Str? {
  if @value.is_empty() { none } else { @name.strip_prefix("xmlns:") }
}

fn read_tag(edit input: Scanner) -> Tag {
  if not input.eat("<") { fail Unsound {} }
  name = read_name(edit input)
  var attributes = List<Attribute>()
  while input.skip_to_token() is not some('>' | '/') {
    attribute = read_name(edit input)
    input.expect_token("=")
    attributes.push(Attribute { name: attribute, value: read_quoted(edit input) })
  }

  is_empty = input.eat("/")
  if not input.eat(">") { fail Unsound {} }
  Tag { name, attributes, is_empty }
}

// The elements that are open, outermost first, and the prefixes that may be used inside them.
data Scope { open: List<Element> = [], prefixes: Set<Text> }

// `added` has the prefixes that this element is the first to declare.
data Element { name: Str, added: List<Str> }

fn Scope.enter(edit self, tag: Tag) {
  from tag

  var added = List<Str>()
  for attribute in tag.attributes {
    prefix = attribute.declared_prefix() else continue
    if @prefixes.has(prefix) { continue }
    @prefixes.add(prefix)
    added.push(prefix)
  }

  if not @allows(tag.name) or not tag.attributes.all(each => @allows(each.name)) { fail Unsound {} }
  @open.push(Element { name: tag.name, added })
  if tag.is_empty { @leave(tag.name) }
}

fn Scope.allows(self, name: Str) -> Bool {
  (prefix, some(_)) = name.cut(':') else return true
  prefix is "xml" | "xmlns" or @prefixes.has(prefix)
}

fn Scope.leave(edit self, name: Str) {
  element = @open.pop() else fail Unsound {}
  if element.name != name { fail Unsound {} }
  for prefix in element.added { @prefixes.swap_remove(prefix) }
}

// ## The DOCTYPE

// What a DOCTYPE says of namespaces. It can declare one as the default for an attribute.
data Doctype {
  entities: Map<Text, Text> = Map(),
  defaults: Map<Text, Map<Text, Text>> = Map(),  // by element and attribute
  prefixes: Set<Text> = Set(),                   // those that have a default in any element
}

type Word = bare(Str) | quoted(Str)

fn read_doctype(edit input: Scanner) -> Doctype {
  var doctype = Doctype {}
  _ = read_words(edit input)
  if input.eat("[") {
    skip_remarks(edit input)
    while not input.eat("]") {
      if input.eat("%") {
        _ = read_through(edit input, ";")
      } else {
        input.expect_token("<!")
        doctype.declare(read_words(edit input))
        input.expect_token(">")
      }

      skip_remarks(edit input)
    }
  }

  input.expect_token(">")
  doctype
}

fn read_words(edit input: Scanner) -> List<Word> {
  var words = List<Word>()
  loop {
    match input.skip_to_token() {
      none | some('>' | '[') => return words
      some('"' | '\'') => words.push(:quoted(read_quoted(edit input)))
      some(_) => words.push(:bare(input.eat_until_one_of(word_ends)))
    }
  }
}

// If something is declared twice, the first counts.
fn Doctype.declare(edit self, words: [Word]) {
  match words {
    [:bare("ENTITY"), :bare(name), :quoted(value)] => _ = @entities.get_or_insert(name, value)
    [:bare("ATTLIST"), :bare(element), ..] => {
      edit defaults = @defaults.get_or_insert(element, Map())
      for at in 2..words.size {
        attribute = default_at_start(words[at..]) else continue
        _ = defaults.get_or_insert(attribute.name, attribute.value)
        if attribute.declared_prefix() is some(prefix) { @prefixes.add(prefix) }
      }
    }
    else => {}
  }
}

fn default_at_start(words: [Word]) -> Attribute? {
  match words {
    [:bare(name), :bare("CDATA"), :quoted(value), ..] => Attribute { name, value }
    [:bare(name), :bare("CDATA"), :bare("#FIXED"), :quoted(value), ..] => Attribute { name, value }
    else => none
  }
}

// Replaces the references in a value. Entities can refer to each other without end, so it gives up
// once it has taken `max_bytes` from them.
fn Doctype.expand(self, value: Str, max_bytes: Size) -> Text? {
  var out = "", pending: List<Str> = [value], room: Int = max_bytes
  while pending.pop() is some(piece) {
    (before, after) = piece.cut('&')
    out.add(before)
    reference = after else continue
    (name, some(rest)) = reference.cut(';') else return none
    pending.push(rest)
    if name.strip_prefix("#") is some(number) {
      out.push_char(try char_numbered(number))
    } else {
      entity = try @entities.get(name)
      room -= entity.size
      if room < 0 { return none }
      pending.push(entity)
    }
  }

  out
}

fn char_numbered(number: Str) -> Char? {
  code = if number.strip_prefix("x") is some(hex) {
    hex.parse_digits(16)
  } else {
    number.parse_digits(10)
  }

  Char.of(try u32.of(try code))
}

// ## Pieces of markup

fn read_name(edit input: Scanner) -> Str {
  name = input.eat_until_one_of(name_ends)
  if name.is_empty() { fail Unsound {} }
  name
}

fn read_quoted(edit input: Scanner) -> Str {
  if input.eat_token("\"") { return read_through(edit input, "\"") }
  input.expect_token("'")
  read_through(edit input, "'")
}

// Returns what comes before `end`, and moves past both.
fn read_through(edit input: Scanner, end: Str) -> Str {
  before = input.eat_until_text(end)
  if not input.eat(end) { fail Unsound {} }
  before
}

// A remark is a comment or a processing instruction. One named xml is a misplaced declaration.
fn eat_remark(edit input: Scanner) -> Bool {
  if input.eat("<!--") {
    _ = read_through(edit input, "-->")
  } else if input.eat("<?") {
    if read_name(edit input).equals_no_case_ascii("xml") { fail Unsound {} }
    _ = read_through(edit input, "?>")
  } else {
    return false
  }

  true
}

fn skip_remarks(edit input: Scanner) {
  while input.skip_to_token() is not none and eat_remark(edit input) {}
}
