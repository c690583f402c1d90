// Puts words in the picture. The SVG is built as Text, because Html doesn't allow computed values
// in an animation. So all that the caller wrote has to go through this module.
import markup

pub fn escaped(words: Str) -> Text {
  html: Html = "{words}"
  html.xml()
}

expect escaped("<a> & \u{1}") == "&lt;a&gt; &amp; \u{fffd}"
