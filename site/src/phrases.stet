// Counts and ranges, worded in the same way on every screen.
import locale
import ../../src/account { Person }

pub fn words(count: Int) -> Text { counted(count, "word", "words") }

pub fn messages(count: Int) -> Text { counted(count, "message", "messages") }

pub fn questions(count: Int) -> Text { counted(count, "question", "questions") }

pub fn corrections(count: Int) -> Text { counted(count, "correction", "corrections") }

// What there is to catch up on, when there's something.
pub fn missed(unread: Int, owed: Int) -> Text {
  if owed == 0 { return "You missed {messages(unread)}" }
  if unread == 0 { return "You have {corrections(owed)}" }
  "You have {corrections(owed)} and missed {messages(unread)}"
}

pub fn stretch(first: Int, last: Int) -> Text {
  if first == last { "#{first}" } else { "#{first}–{last}" }
}

pub fn were_edited(numbers: [Size]) -> Text {
  verb = if numbers.size == 1 { "has" } else { "have" }
  "{locale.list(numbers.map(number => Text("#{number}")))} {verb} been edited"
}

pub fn names(people: [Person]) -> Text { locale.list(people.map(person => person.name)) }

pub fn counted(count: Int, one: Str, many: Str) -> Text {
  "{count.with_commas()} {if count == 1 { one } else { many }}"
}

expect words(1) == "1 word" and words(1200) == "1,200 words"
expect stretch(3, 3) == "#3" and stretch(3, 12) == "#3–12"
