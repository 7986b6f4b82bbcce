// How long a text is to read. The server and the page count in the same way.

// Chinese and Japanese have no spaces, so each of their characters is a word, as it is to a word
// processor. Otherwise a whole paragraph of either would seem shorter than any summary of it.
pub fn word_count(text: Str) -> Size {
  claim result == words_in(text)
  claim never panics

  var count = 0, is_in_word = false
  spec var previous: Char = ' '
  for character in text.chars {
    invariant is_in_word == not (is_separator(previous) or is_ideograph_or_kana(previous))
    invariant count + words_after(previous, utf8_chars(_rest)) == words_in(text)

    spec previous = character
    if is_separator(character) {
      is_in_word = false
    } else {
      is_alone = is_ideograph_or_kana(character)
      if is_alone or not is_in_word { count += 1 }
      is_in_word = not is_alone
    }
  }

  count
}

// Spaces of every width, and the stops and commas that Chinese and Japanese use without one.
fn is_separator(character: Char) -> Bool {
  character.is_space()
    or character is '\u{a0}' | '\u{2000}'..='\u{200b}' | '\u{2028}' | '\u{2029}' | '\u{202f}'
    or character is '\u{3000}' | '、' | '。' | '！' | '，' | '：' | '；' | '？'
}

fn is_ideograph_or_kana(character: Char) -> Bool {
  character is '\u{3040}'..='\u{30ff}' | '\u{3400}'..='\u{9fff}' | '\u{20000}'..='\u{3ffff}'
}

// ## What the claim means

pub spec fn words_in(text: Str) -> Int { words_after(' ', utf8_chars(text)) }

// How many of these characters begin a word.
spec fn words_after(previous: Char, code_points: [Int]) -> Int {
  code_point = code_points.first() else return 0
  next = Char.of(code_point) else return 0
  is_break = is_separator(previous) or is_ideograph_or_kana(previous) or is_ideograph_or_kana(next)
  words_after(next, code_points[1..]) + if is_break and not is_separator(next) { 1 } else { 0 }
}

expect word_count("") == 0
expect word_count(" \n\u{a0}\u{3000}") == 0
expect word_count("  We're on   for\nFriday, 9:30. ") == 5
expect word_count("déjà\u{a0}vu") == 2
expect word_count("金曜日です。") == 5
expect word_count("新しいlogoはOK？") == 6

// The claim takes the two sets of characters as given, so these try each part of them.
test "a space or a full-width stop parts two words, and isn't one" {
  gap = each(
    " ",
    "\t",
    "\r\n",
    "\u{a0}",
    "\u{2000}",
    "\u{200b}",
    "\u{2028}",
    "\u{2029}",
    "\u{202f}",
    "\u{3000}",
    "、",
    "。",
    "！",
    "，",
    "：",
    "；",
    "？",
  )
  expect word_count("{gap}one{gap}two{gap}") == 2
}

test "each Chinese or Japanese character is a word, but a letter of another script isn't" {
  expect word_count(each("ぁぁ", "カー", "㐀㐀", "日本", "𠮷𠮷")) == 2
  expect word_count(each("да", "한국", "ไทย", "e-mail", "9:30", "🙂🙂")) == 1
}
