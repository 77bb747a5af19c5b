// How long the words about a problem may be.
//
// Each summary has to be shorter than the wording before it. On its own, that would let a manager
// stop a climb by passing up a single letter. So each wording also has to leave room for the desks
// that it may still reach. If it gets down to one character even so, it goes up with no summary.
import unicode

pub const max_length = 1_200
pub const room_per_desk = 10

// In characters, with both ends allowed.
pub data Limits { shortest: Int, longest: Int }

// How typed words compare with their limits. `room` is how many more characters would fit.
pub type Fit =
  | fits(saved: Text, room: Int)
  | blank(room: Int)  // Some words are needed, and there are none that can be seen.
  | too_short(lack: Int)
  | too_long(excess: Int)

// The server and the forms both measure words here. The spaces around them are dropped. Every other
// character counts, visible or not, but words with nothing visible are saved as none.
pub fn Limits.fit(self, typed: Str) -> Fit {
  spec trimmed = unicode.trim(typed)
  claim (result is :fits(_, _))
    == (@shortest <= saved_length(trimmed) and trimmed.char_count() <= @longest)

  words = unicode.trim(typed)
  count = words.char_count()
  room = @longest - count
  if room < 0 { return :too_long(-room) }
  if not is_legible(words) {
    return if @shortest > 0 { :blank(room) } else { :fits("", room) }
  }

  if count < @shortest { :too_short(@shortest - count) } else { :fits(words, room) }
}

// Claims use this in place of `fit`, so that they can't follow a mistake in it.
pub spec fn saved_length(words: Str) -> Int {
  if is_legible(words) { words.char_count() } else { 0 }
}

pub fn characters(count: Int) -> Text { count.with_noun("character", "characters") }

// Whether a reader would see anything at all.
pub fn is_legible(words: Str) -> Bool { words.chars.any(is_visible) }

// U+2800 is a braille cell with no dots, which Unicode counts as a symbol.
fn is_visible(c: Char) -> Bool {
  unicode.is_printable(c) and not unicode.is_default_ignorable(c) and c is not (' ' | '\u{2800}')
}

// `desks` is how many people there are above the writer.
pub fn limits_for_report(desks: Size) -> Limits {
  Limits { shortest: min(room_per_desk * desks, max_length), longest: max_length }
}

// If the line has grown since the last wording was written, there's less room than usual.
pub fn limits_for_summary(last_length: Size, desks: Size) -> Limits {
  claim if last_length >= 2 {
    result.longest == last_length - 1 and result.shortest >= 1
  } else {
    result.longest == 0
  }

  // Whoever was left room has a choice of lengths, and has to leave room for the next desk.
  claim if desks >= 1 and last_length >= room_per_desk * (desks + 1) {
    result.shortest >= room_per_desk * desks and result.longest - result.shortest >= 9
  }

  claim result.shortest <= result.longest

  // However little room there is, nobody can stop a climb that could still have reached the top.
  claim if last_length > desks { result.shortest >= desks }

  if last_length <= 1 { return Limits { shortest: 0, longest: 0 } }
  longest = last_length - 1
  usual = min(room_per_desk * desks, last_length - room_per_desk)
  one_for_each_desk = min(desks, longest)
  Limits { shortest: max(max(usual, one_for_each_desk), 1), longest }
}

expect limits_for_report(3) == Limits { shortest: 30, longest: 1_200 }
expect limits_for_summary(30, 2) == Limits { shortest: 20, longest: 29 }
expect limits_for_summary(20, 4) == Limits { shortest: 10, longest: 19 }
expect limits_for_summary(10, 3) == Limits { shortest: 3, longest: 9 }
expect limits_for_summary(3, 5) == Limits { shortest: 2, longest: 2 }
expect limits_for_summary(1, 5) == Limits { shortest: 0, longest: 0 }

expect Limits { shortest: 2, longest: 3 }.fit(" é\u{200b}\n") == :fits("é\u{200b}", 1)
expect Limits { shortest: 0, longest: 3 }.fit("\u{200b}") == :fits("", 2)
expect Limits { shortest: 1, longest: 3 }.fit("\u{200b}") == :blank(2)
expect Limits { shortest: 2, longest: 3 }.fit(" x ") == :too_short(1)
expect Limits { shortest: 0, longest: 3 }.fit("\u{200b}".repeat(4)) == :too_long(1)
