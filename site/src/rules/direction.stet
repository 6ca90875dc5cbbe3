// Keeps a Hebrew or Arabic name from reordering the sentence that it's in. A browser would show two
// such names from right to left, and the arrow between them would then point backward.
import unicode

// For showing only, since it may add two unseen marks. They're a left-to-right isolate, so that a
// name reads as it does on its card.
pub fn isolated(text: Str) -> Text {
  if not text.chars.list().any(may_turn_text) { return text }
  line = unicode.split_where(text, ends_paragraph).join(" ")
  "\u{2066}{unicode.split_where(line, is_isolate_mark).join("")}\u{2069}"
}

// Either of these, inside the text, would end the isolate in the wrong place.
fn ends_paragraph(c: Char) -> Bool {
  c is '\n' | '\r' | '\u{1c}'..='\u{1e}' | '\u{85}' | '\u{2029}'
}

fn is_isolate_mark(c: Char) -> Bool { c is '\u{2066}'..='\u{2069}' }

// These are the blocks that Unicode keeps for right-to-left scripts, and the marks that set a
// direction.
fn may_turn_text(c: Char) -> Bool {
  c is '\u{590}'..='\u{8ff}' | '\u{fb1d}'..='\u{fdff}' | '\u{fe70}'..='\u{fefe}'
    or c is '\u{10800}'..='\u{10fff}' | '\u{1e800}'..='\u{1efff}'
    or c is '\u{200f}' | '\u{202a}'..='\u{202e}'
    or is_isolate_mark(c)
}

expect isolated("Café 2") == "Café 2"
expect isolated("\u{2069}באר") == "\u{2066}באר\u{2069}"
