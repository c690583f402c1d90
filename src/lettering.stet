// Puts words in the picture. The SVG is built as Text, because Html doesn't allow computed values
// in an animation. So all that the caller wrote has to go through this module.
import markup
import unicode

pub fn escaped(words: Str) -> Text {
  html: Html = "{words}"
  html.xml()
}

expect escaped("<a> & \u{1}") == "&lt;a&gt; &amp; \u{fffd}"

pub const ink = "#2e2622"
pub const faint = "#7d7062"
pub const alarm = "#b3261e"

pub type Anchor = start | middle | end

pub data Style {
  size: F64 = 14,
  color: Str = ink,
  anchor: Anchor = :start,
  is_bold: Bool = false,
  max_width: F64? = none,  // Longer words are set smaller, to fit.
}

// Widths are parts of the font's size. The viewer chooses the font, so words get at least this much
// for each letter, which is generous for most.
const usual_width = 0.56

// In Arial and Helvetica, whether bold or not, these are no wider than this.
const letter_widths: List<(F64, Text)> = [
  (0.28, " ',./I\\ijl|"),
  (0.333, "!()-:;[]`ft"),
  (0.389, "*r\{}"),
  (0.556, "\"#$0123456789J_aceksvxyz"),
  (0.611, "+<=>?FLTZ^bdghnopqu~"),
  (0.667, "EPSVXY"),
  (0.722, "&ABCDHKNRU"),
  (0.778, "GOQw"),
  (0.834, "M¼½¾"),
  (0.889, "%m"),
  (0.944, "W"),
  (1.015, "@"),
]

// A control character is drawn as a mark from another font.
const control_width = 1.12

fn letter_width(letter: Char) -> F64 {
  for (width, letters) in letter_widths {
    if letters.chars.any(each => each == letter) { return width }
  }

  if Int(letter) < 128 { control_width } else { usual_width * F64(unicode.char_width(letter)) }
}

pub fn width_of(words: Str) -> F64 {
  in_arial = words.char_list().sum(letter => letter_width(letter))
  max(in_arial, usual_width * F64(unicode.display_width(words)))
}

// `y` is the baseline.
pub fn label(x: F64, y: F64, words: Str, style: Style = Style {}) -> Text {
  size = match style.max_width {
    some(width) => min(style.size, width / width_of(words))
    none => style.size
  }

  // Rounding a tiny size up would make the words much wider.
  rounded = if size < 1 { size } else { size.round_to(2) }
  weight = if style.is_bold { " font-weight=\"bold\"" } else { "" }
  """
    <text x="{x.round_to(2)}" y="{y.round_to(2)}" font-size="{rounded.without_exponent()}" fill="{style.color}" text-anchor="{style.anchor.name}"{weight}>{escaped(words)}</text>

    """
}

// The parts of a sentence that a line can break between, each with any space that's before it. A
// card's words may have only commas between them, and "1 1/2" would be misread if it were split.
fn unbroken_parts(sentence: Str) -> List<Text> {
  var parts = List<Text>()
  for run in sentence.words() {
    for index, word in run.split_inclusive(',') {
      part = if index == 0 { " {word}" } else { "{word}" }
      is_fraction = word.chars.any(letter => letter is '/' | '¼' | '½' | '¾')
      if is_fraction and not parts.is_empty() {
        parts[parts.size - 1].add(part)
      } else {
        parts.push(part)
      }
    }
  }

  parts
}

// Breaks a sentence into lines that measure at most `limit`. A longer word has a line to itself.
pub fn wrapped(sentence: Str, limit: F64, measure: fn(Str) -> F64) -> List<Text> {
  var lines = List<Text>(), used = 0.0
  for part in unbroken_parts(sentence) {
    used += measure(part)
    if not lines.is_empty() and used <= limit {
      lines[lines.size - 1].add(part)
    } else {
      lines.push(part.trim_start())
      used = measure(part.trim_start())
    }
  }

  lines
}

pub fn columns(words: Str) -> F64 { F64(words.size) }

expect wrapped("swing your partner round", 10, columns) == ["swing your", "partner", "round"]
expect wrapped("hey,across, half", 8, columns) == ["hey,", "across,", "half"]
expect wrapped("circle left 1 1/2", 14, columns) == ["circle left", "1 1/2"]
expect label(0, 0, "x".repeat(100), Style { max_width: 112 }).contains("font-size=\"2\"")
