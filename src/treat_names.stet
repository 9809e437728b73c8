// When two treats' names count as the same.
import unicode

// Unicode doesn't call this white space, but it looks like one.
const braille_blank = "\u{2800}"

// Names have the same key if they differ only in case, in spacing, or in what shows nothing.
pub fn name_key(name: Str) -> Text {
  var shown = ""
  for letter in name.chars {
    if not shows_nothing(letter) { shown.push_char(letter) }
  }

  unicode.name_key(unicode.words(shown.replace(braille_blank, " ")).join(" "))
}

// Unicode's own list leaves out the control codes, and the marks for annotations and objects.
fn shows_nothing(letter: Char) -> Bool {
  unicode.is_default_ignorable(letter)
    or (unicode.category(letter) is :control and not letter.is_space())
    or letter is '\u{FFF9}'..='\u{FFFC}'
}
