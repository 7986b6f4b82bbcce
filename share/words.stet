// How long a text is to read. The server and the page count in the same way.

// Chinese and Japanese have no spaces, so each of their characters is a word, as it is to a word
// processor. Otherwise a whole paragraph of either would seem shorter than any summary of it.
pub fn word_count(text: Str) -> Size {
  var count = 0, is_in_word = false
  for character in text.chars {
    if is_separator(character) {
      is_in_word = false
    } else {
      is_alone = is_ideograph_or_kana(character)
      if is_alone or not is_in_word { count += 1 }
      is_in_word = not is_alone
    }
  }

  count
}

// Spaces of every width, and the stops and commas that Chinese and Japanese use without one.
fn is_separator(character: Char) -> Bool {
  character.is_space()
    or character is '\u{a0}' | '\u{2000}'..='\u{200b}' | '\u{2028}' | '\u{2029}' | '\u{202f}'
    or character is '\u{3000}' | '、' | '。' | '！' | '，' | '：' | '；' | '？'
}

fn is_ideograph_or_kana(character: Char) -> Bool {
  character is '\u{3040}'..='\u{30ff}' | '\u{3400}'..='\u{9fff}' | '\u{20000}'..='\u{3ffff}'
}

expect word_count("") == 0
expect word_count(" \n\u{a0}\u{3000}") == 0
expect word_count("  We're on   for\nFriday, 9:30. ") == 5
expect word_count("déjà\u{a0}vu") == 2
expect word_count("金曜日です。") == 5
expect word_count("新しいlogoはOK？") == 6
