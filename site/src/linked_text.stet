// What someone wrote, with its web addresses as links.

data Piece { text: Text, is_link: Bool }

pub view LinkedText(text: Str) {
  <p class="text" dir="auto">
    for i, piece in pieces(text) key i {
      if piece.is_link and safe_href(piece.text) is some(address) {
        <a href={address} target="_blank" rel="noopener noreferrer">{piece.text}</a>
      } else {
        {piece.text}
      }
    }
  </p>
}

const closing_marks = ascii_set(".,;:!?)]'")

fn pieces(text: Str) -> List<Piece> {
  var found = List<Piece>(), rest = text
  while link_start(rest) is some(start) {
    end = link_end(rest, start)
    found.push(Piece { text: rest[..start], is_link: false })
    found.push(Piece { text: rest[start..end], is_link: true })
    rest = rest[end..]
  }

  found.push(Piece { text: rest, is_link: false })
  found
}

fn link_start(text: Str) -> Size? {
  ["https://", "http://"].filter_map(scheme => text.bytes.find_bytes(scheme)).min()
}

// An address ends at a space or at anything that isn't ASCII, since Japanese leaves no space after
// one. The punctuation at its end belongs to the sentence.
fn link_end(text: Str, start: Size) -> Size {
  var end = start
  while end < text.size and text[end] is '!'..='~' and text[end] is not '"' | '<' | '>' { end += 1 }
  while end > start and closing_marks.has(text[end - 1]) { end -= 1 }
  end
}

test "an address is a link without the sentence around it" {
  found = pieces("See https://a.example/x?y=1. (Or http://b.example)、https://c.exampleです")
  expect found.filter(it => it.is_link).map(it => it.text)
    == ["https://a.example/x?y=1", "http://b.example", "https://c.example"]
}

test "no text is lost or added" (before: Text, after: Text) {
  text = "{before}https://{after}"
  expect pieces(text).map(it => it.text).join("") == text
}
