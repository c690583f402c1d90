// Reads a picture's words back, and works out where a viewer would set them. Keep this apart from
// lettering.stet, or one slip would change both.

// The widths of the characters from " " to "~", in 2048ths of the font's size. They were read from
// Liberation Sans, which has the same widths as Arial and Helvetica.
const regular_widths = [
  569, 569, 727, 1139, 1139, 1821, 1366, 391, 682, 682, 797, 1196, 569, 682, 569, 569, 1139, 1139,
  1139, 1139, 1139, 1139, 1139, 1139, 1139, 1139, 569, 569, 1196, 1196, 1196, 1139, 2079, 1366,
  1366, 1479, 1479, 1366, 1251, 1593, 1479, 569, 1024, 1366, 1139, 1706, 1479, 1593, 1366, 1593,
  1479, 1366, 1251, 1479, 1366, 1933, 1366, 1366, 1251, 569, 569, 569, 961, 1139, 682, 1139, 1139,
  1024, 1139, 1139, 569, 1139, 1139, 455, 455, 1024, 455, 1706, 1139, 1139, 1139, 1139, 682, 1024,
  569, 1139, 1024, 1479, 1024, 1024, 1024, 684, 532, 684, 1196,
]

const bold_widths = [
  569, 682, 971, 1139, 1139, 1821, 1479, 487, 682, 682, 797, 1196, 569, 682, 569, 569, 1139, 1139,
  1139, 1139, 1139, 1139, 1139, 1139, 1139, 1139, 682, 682, 1196, 1196, 1196, 1251, 1997, 1479,
  1479, 1479, 1479, 1366, 1251, 1593, 1479, 569, 1139, 1479, 1251, 1706, 1479, 1593, 1366, 1593,
  1479, 1366, 1251, 1479, 1366, 1933, 1366, 1366, 1251, 682, 569, 682, 1196, 1139, 682, 1139, 1251,
  1139, 1251, 1139, 682, 1251, 1251, 569, 569, 1139, 569, 1821, 1251, 1251, 1251, 1251, 797, 1139,
  682, 1251, 1139, 1593, 1139, 1139, 1024, 797, 573, 797, 1196,
]

fn advance(letter: Char, is_bold: Bool) -> Int {
  match letter {
    ' '..='~' => (if is_bold { bold_widths } else { regular_widths })[Int(letter) - 32]
    '\t' | '\n' | '\r' => advance(' ', is_bold)
    '¼' | '½' | '¾' => 1708
    // Marks come from another font, and the widest is the one for a control character.
    else => 2280
  }
}

// One line of words, and the box that it fills in the picture.
pub data Line { words: Text, size: F64, left: F64, right: F64, top: F64, bottom: F64 }

fn after(text: Str, marker: Str) -> Str { text.cut_text(marker).1 else panic("no {marker}") }

fn number(digits: Str) -> F64 { digits.to_float() else panic("{digits} isn't a number") }

fn attribute(tag: Str, name: Str) -> F64 { number(after(tag, " {name}=\"").cut('"').0) }

fn unescaped(xml: Str) -> Text {
  var words: Text = xml
  for (entity, letter) in [("lt", "<"), ("gt", ">"), ("quot", "\""), ("#39", "'"), ("#13", "\r")] {
    words = words.replace("&{entity};", letter)
  }

  words.replace("&amp;", "&")
}

// The lines in part of a group whose origin is at (x, y).
fn lines_in(part: Str, x: F64, y: F64) -> List<Line> {
  part.split_text("<text")[1..].map(element => {
    tag = element.cut('>').0
    (words, size) = (unescaped(after(element, ">").cut('<').0), attribute(tag, "font-size"))
    width = size * F64(words.char_list().sum(c => advance(c, tag.contains("bold")))) / 2048
    before = match after(tag, "text-anchor=\"").cut('"').0 {
      "start" => 0.0
      "middle" => width / 2
      else => width
    }

    (left, baseline) = (x + attribute(tag, "x") - before, y + attribute(tag, "y"))
    (top, bottom) = (baseline - 0.91 * size, baseline + 0.22 * size)
    Line { words, size, left, right: left + width, top, bottom }
  })
}

pub fn picture_width(svg: Str) -> F64 { number(after(svg, "viewBox=\"0 0 ").cut(' ').0) }

// How far the floor's inner and outer edges are from the room's center, which is at (420, 420). The
// tests of the stages show that the dancers stay between them.
pub fn floor_edges(svg: Str) -> (F64, F64) {
  scale = number(after(svg, " scale(").cut(')').0)
  floor = after(svg, "</defs>").cut('>').0
  (radius, half) = (attribute(floor, "r"), attribute(floor, "stroke-width") / 2)
  ((radius - half) * scale, (radius + half) * scale)
}

// The title, and then the rest of the card and its verdict.
pub fn card_lines(svg: Str) -> List<Line> {
  panel = after(svg, "<g transform=\"translate(860 20)\">").cut_text("<g transform=").0
  lines_in(panel, 860, 20)
}

// The lines of each caption that's shown in turn, and of each count of the times through.
pub fn captions(svg: Str) -> List<List<Line>> {
  before_card = svg.cut_text("<g transform=\"translate(860 20)\">").0
  group = before_card.cut_last_text("<g transform=\"translate(420 ").1 else panic("no captions")
  y = number(group.cut(')').0)
  group.split_text("<g display=")[1..].map(shown => lines_in(shown, 420, y))
}
