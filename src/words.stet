// What a word and a number are, and where a sentence or a line starts.
import unicode

// A word is at `start..end` in its text.
pub data Span { start: Size, end: Size }

// Numbers are words too, so that a dose or a time is learned whole.
pub fn spans(text: [Char]) -> List<Span> {
  // The words are the longest runs that belong in one, in order, and none is missed.
  claim every span in result { is_word(text, span) }
  claim every at in 1..result.size { result[at - 1].end < result[at].start }
  claim covers(result, text, text.size)

  var found = List<Span>(), start = 0
  for at in 0..text.size + 1 {
    invariant 0 <= start <= at and (at <= text.size or start == at)
    invariant (start == 0 or not is_in_word(text, start - 1))
      and every i in start..at { is_in_word(text, i) }
    invariant covers(found, text, start)

    if is_in_word(text, at) { continue }
    if start < at { found.push(Span { start, end: at }) }
    start = at + 1
  }

  found
}

spec fn is_word(text: [Char], span: Span) -> Bool {
  span.start < span.end <= text.size
    and (span.start == 0 or not is_in_word(text, span.start - 1))
    and not is_in_word(text, span.end)
    and every at in span.start..span.end { is_in_word(text, at) }
}

spec fn covers(found: [Span], text: [Char], end: Int) -> Bool {
  every at in 0..min(end, text.size) {
    not is_in_word(text, at) or any span in found { span.start <= at < span.end }
  }
}

fn is_in_word(text: [Char], at: Size) -> Bool {
  at < text.size and (is_word_char(text[at]) or joins(text, at))
}

// Returns where the word that's being typed at the end of `text` starts, or the end if there's
// none. A word may be waiting for its second half, as in "don'", "8:" and "2.".
pub fn unfinished_start(text: [Char]) -> Size {
  claim result <= text.size

  // No sign that can be part of a number cuts off what's been typed of it.
  claim if text.size >= 2
      and text[text.size - 2].is_digit()
      and text[text.size - 1] is '.' | ',' | ':' | '/' | '-' {
    result < text.size - 1
      and (result == 0 or not is_in_word(text, result - 1))
      and every at in result..text.size - 1 { is_in_word(text, at) }
  }

  last = spans(text).last() else return text.size
  is_open = last.end == text.size
    or (last.end == text.size - 1 and is_joiner_after(text[last.end - 1], text[last.end]))
  if is_open { last.start } else { text.size }
}

// The signs that carry a number on, as in 2.5, 1,000, 8:30, 1/2 and 10-15. The claims spell them
// out for themselves, so that they check this list.
pub fn is_number_sign(char: Char) -> Bool { char is '.' | ',' | ':' | '/' | '-' }

// A number is digits, with any single sign between two of them.
fn is_in_number(text: [Char], at: Int) -> Bool {
  is_digit_at(text, at)
    or (text.get(at) is some(char)
      and is_number_sign(char)
      and is_digit_at(text, at - 1)
      and is_digit_at(text, at + 1))
}

// Returns whether the characters on both sides of `at` belong to one number.
pub fn splits_number(text: [Char], at: Size) -> Bool {
  // That's between two digits, or on either side of a sign that's between two.
  claim result
    == (0 < at < text.size
      and ((text[at - 1].is_digit() and text[at].is_digit())
        or is_sign_in_number(text, at - 1)
        or is_sign_in_number(text, at)))

  is_in_number(text, at - 1) and is_in_number(text, at)
}

spec fn is_sign_in_number(text: [Char], at: Int) -> Bool {
  0 < at < text.size - 1
    and text[at] is '.' | ',' | ':' | '/' | '-'
    and text[at - 1].is_digit()
    and text[at + 1].is_digit()
}

fn is_digit_at(text: [Char], at: Int) -> Bool { text.get(at) is some('0'..='9') }

// Returns whether a word that came after `text` would be the first of a sentence or a line.
pub fn starts_sentence(text: [Char]) -> Bool {
  last = text.last_where(char => is_word_char(char) or is_sentence_end(char)) else return true
  is_sentence_end(last)
}

// Returns where the last line of `text` starts.
pub fn line_start(text: [Char]) -> Size {
  claim result <= text.size and (result == 0 or text[result - 1] == '\n')
  claim every at in result..text.size { text[at] != '\n' }

  text.find_last_where(char => char == '\n').map(at => at + 1) else 0
}

// Returns where the last line of `text` starts, leaving out any spaces that begin it.
pub fn indent_end(text: [Char]) -> Size {
  start = line_start(text)
  start + (text[start..].find_where(char => not char.is_space()) else text.size - start)
}

// Returns whether no space has come since the last stop, as in the middle of a.m.
pub fn touches_stop(text: [Char]) -> Bool {
  last = text.last_where(char => char.is_space() or is_sentence_end(char)) else return false
  not last.is_space()
}

pub fn has_sentence_end(gap: [Char]) -> Bool { gap.any(char => is_sentence_end(char)) }

// Returns whether this is written straight after a word, with no space between them.
pub fn is_closing(char: Char) -> Bool { char is '.' | ',' | '?' | '!' | ':' | ';' | ')' }

pub fn text_of(chars: [Char]) -> Text {
  var text = ""
  for char in chars { text.push_char(char) }
  text
}

// A note from another editor may have a ½, or an accent that's stored after its letter.
fn is_word_char(char: Char) -> Bool {
  match unicode.category(char) {
    :decimal_number | :letter_number | :other_number => true
    :nonspacing_mark | :spacing_mark => not unicode.is_default_ignorable(char)
    else => unicode.is_letter(char)
  }
}

fn is_sentence_end(char: Char) -> Bool { char is '.' | '?' | '!' | '\n' }

// Returns whether the character at `at` is inside a word, as in don't, 8:30, 2.5 and 1,000.
fn joins(text: [Char], at: Size) -> Bool {
  if at == 0 or at + 1 >= text.size { return false }
  (before, char, after) = (text[at - 1], text[at], text[at + 1])
  is_joiner_after(before, char)
    and if joins_only_digits(char) { after.is_digit() } else { is_word_char(after) }
}

fn is_joiner_after(before: Char, char: Char) -> Bool {
  if joins_only_digits(char) { return before.is_digit() }
  is_word_sign(char) and is_word_char(before)
}

// The signs that carry any word on, as in don't and check-up.
fn is_word_sign(char: Char) -> Bool { char is '\'' | '’' | '-' }

// A hyphen is a sign of both kinds, so it joins letters too.
fn joins_only_digits(char: Char) -> Bool { is_number_sign(char) and not is_word_sign(char) }
