// Reads the little XML that a gradient is written in: tags, attributes and comments, with no text.

import ../outcome { Problem }
import ./syntax { Fields }

pub data Element { name: Text, attributes: Fields }

const name_bytes =
  ascii_set_where(byte => byte.is_letter() or byte.is_digit() or byte is ':' | '.' | '_' | '-')

// Returns the one outer element, and all those inside it in the order that they're written.
pub fn read(text: Str) -> (Element, List<Element>) fails Problem {
  var elements = List<Element>(), open_names = List<Text>(), rest = skip_comments(text)
  while not rest.is_empty() {
    if rest.strip_prefix("</") is some(closing) {
      (name, after) = closing.cut('>')
      if open_names.pop() != name.trim_end() { fail :bad_gradient(rest) }
      rest = skip_comments(after else fail :bad_gradient(rest))
      continue
    }

    if open_names.is_empty() and not elements.is_empty() { fail :bad_gradient(rest) }
    (element, ending) = read_start(rest)
    if ending.strip_prefix(">") is some(after) {
      open_names.push(element.name)
      rest = skip_comments(after)
    } else {
      rest = skip_comments(ending.strip_prefix("/>") else fail :bad_gradient(rest))
    }

    elements.push(element)
  }

  if elements.is_empty() or not open_names.is_empty() { fail :bad_gradient(text) }
  inner = elements.split_off(1)
  (elements[0], inner)
}

// Reads a tag's name and attributes, and returns what's left after those.
fn read_start(text: Str) -> (Element, Str) fails Problem {
  (name, after_name) = cut_name(text.strip_prefix("<") else fail :bad_gradient(text))
  var attributes = Fields(), rest = after_name
  loop {
    (key, after_key) = cut_name(rest)
    if key.is_empty() { return (Element { name, attributes }, rest) }

    (value, after_value) = cut_value(after_key) else fail :bad_gradient(rest)
    if not is_bookkeeping(key) { attributes.add(key, value.trim()) }
    rest = after_value.trim_start()
  }
}

// Namespaces and names belong to the file, which the caller keeps.
fn is_bookkeeping(key: Str) -> Bool { key.cut(':').0 == "xmlns" or key is "x:Key" | "x:Name" }

fn cut_name(text: Str) -> (Str, Str) {
  end = text.bytes.skip(0, name_bytes)
  (text[..end], text[end..].trim_start())
}

// Reads `= "value"`, with either kind of quote.
fn cut_value(text: Str) -> (Str, Str)? {
  quoted = (try text.strip_prefix("=")).trim_start()
  quote = if quoted.starts_with("'") { "'" } else { "\"" }
  (value, rest) = (try quoted.strip_prefix(quote)).cut_text(quote)
  (value, try rest)
}

fn skip_comments(text: Str) -> Str fails Problem {
  var rest = text.trim_start()
  while rest.strip_prefix("<!--") is some(comment) {
    rest = (comment.cut_text("-->").1 else fail :bad_gradient(rest)).trim_start()
  }

  rest
}
