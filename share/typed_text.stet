// Makes a name that a member has typed safe to show among other text.

// The name, in a form that can't change the direction or the order of what's around it. This works
// in a message or a title too, where there's no markup to do it.
pub fn isolated(typed: Str) -> Text {
  kept = without_controls(typed)

  // Even an honest Hebrew or Arabic name would draw the figures that follow it into its own order.
  if kept.chars.any(is_right_to_left) { "\u{2068}{kept}\u{2069}" } else { kept }
}

pub fn without_controls(typed: Str) -> Text {
  var kept = ""
  for c in typed.chars {
    if not is_direction_control(c) {
      kept.push_char(if ends_a_line(c) { ' ' } else { c })
    }
  }

  kept
}

// Embeddings, overrides and isolates. One that's unmatched would break out of our own isolate.
fn is_direction_control(c: Char) -> Bool { c is '\u{202a}'..='\u{202e}' | '\u{2066}'..='\u{2069}' }

// So would the end of a paragraph.
fn ends_a_line(c: Char) -> Bool {
  c is '\n' | '\r' | '\u{1c}'..='\u{1e}' | '\u{85}' | '\u{2028}' | '\u{2029}'
}

// The right-to-left mark, and the ranges that Unicode sets aside for such scripts.
fn is_right_to_left(c: Char) -> Bool {
  c is '\u{200f}' | '\u{590}'..='\u{8ff}' | '\u{fb1d}'..='\u{fdff}' | '\u{fe70}'..='\u{feff}'
    or c is '\u{10800}'..='\u{10fff}' | '\u{1e800}'..='\u{1efff}'
}

expect isolated("Zoë's 海鸥 (2)") == "Zoë's 海鸥 (2)"
expect isolated("\u{2069}Gu\u{202e}ll\u{2067}\nII") == "Gull II"
expect isolated("שחף\u{2069}\u{2029}2") == "\u{2068}שחף 2\u{2069}"
expect isolated("نورس") == "\u{2068}نورس\u{2069}"
