// Puts words in the picture. The SVG is built as Text, because Html doesn't allow computed values
// in an animation. So all that the caller wrote has to go through this module.
import markup
import unicode

pub fn escaped(words: Str) -> Text {
  html: Html = "{words}"
  html.xml()
}

expect escaped("<a> & \u{1}") == "&lt;a&gt; &amp; \u{fffd}"

pub const ink = "#2e2622"
pub const faint = "#7d7062"
pub const alarm = "#b3261e"

pub type Anchor = start | middle | end

pub data Style {
  size: F64 = 14,
  color: Str = ink,
  anchor: Anchor = :start,
  is_bold: Bool = false,
  max_width: F64? = none,  // Longer words are set smaller, to fit.
}

// The viewer chooses the font, so this is a generous guess, as a part of the font's size.
const letter_width = 0.56

// `y` is the baseline.
pub fn label(x: F64, y: F64, words: Str, style: Style = Style {}) -> Text {
  size = match style.max_width {
    some(width) => min(style.size, width / (letter_width * F64(unicode.display_width(words))))
    none => style.size
  }

  weight = if style.is_bold { " font-weight=\"bold\"" } else { "" }
  """
    <text x="{x.round_to(2)}" y="{y.round_to(2)}" font-size="{size.round_to(2)}" fill="{style.color}" text-anchor="{style.anchor.name}"{weight}>{escaped(words)}</text>

    """
}

// Breaks a sentence into lines of at most `columns`. A longer word has a line to itself.
pub fn wrapped(sentence: Str, columns: Int) -> List<Text> {
  var lines = List<Text>()
  for word in sentence.words() {
    if lines.last() is some(last) and last.size + 1 + word.size <= columns {
      lines[lines.size - 1].add(" {word}")
    } else {
      lines.push(word)
    }
  }

  lines
}

expect wrapped("swing your partner round", 10) == ["swing your", "partner", "round"]
expect label(0, 0, "x".repeat(100), Style { max_width: 112 }).contains("font-size=\"2\"")
