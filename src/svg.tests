// Reads an SVG back, for the tests. It knows only as much XML as the picture uses.

// An element has the attributes of those around it, unless it sets its own. Its `text` includes
// that of any inside it.
pub data Element { name: Text, attributes: Map<Text, Text>, text: Text = "" }

const quotes = ascii_set("'\"")
const separators = ascii_set(", ()")

// The numbers that an attribute lists, as in "1,2 3,4" or "translate(1 2) rotate(3)".
pub fn Element.numbers(self, attribute: Str) -> List<F64> {
  listed = @attributes.get(attribute) else panic("the element has no such attribute")
  listed.split_in(separators).filter_map(word => word.to_float())
}

pub fn Element.number(self, attribute: Str) -> F64 {
  [only] = @numbers(attribute) else panic("the attribute isn't one number")
  only
}

fn opened(tag: Str, take inherited: Map<Text, Text>) -> Element {
  (name, rest) = tag.cut(' ')
  for pair in (rest else "").split_in(quotes).list().chunks(2) {
    if pair is [key, value] { inherited[key.trim().trim_suffix("=")] = value }
  }

  Element { name, attributes: inherited }
}

// Every element, in the order that they begin.
pub fn elements_in(source: Str) -> List<Element> {
  var elements = List<Element>(), open = List<Int>()
  for piece in source.split('<') {
    (tag, some(text)) = piece.cut('>') else continue
    if tag.starts_with("/") {
      _ = open.pop() else panic("a tag closes nothing")
    } else if not tag.starts_with("!--") {
      around: Map<Text, Text> = if open.last() is some(at) {
        elements[at].attributes
      } else {
        Map()
      }

      elements.push(opened(tag, around))
      if not tag.ends_with("/") { open.push(elements.size - 1) }
    }

    for at in open { elements[at].text.add(text) }
  }

  elements
}
