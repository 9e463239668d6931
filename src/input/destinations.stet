// The rules for a destination's name: which words can be one, and which two are a repeat.
import unicode
import ./keywords { Keyword }
import ./mistakes { Mistake }

pub fn read_destination(words: [Str]) -> Text {
  claim if succeeds { result == words.join(" ") }

  name = words.join(" ")
  if name.char_list().any(char => char.is_unsafe_to_print()) {
    fail Mistake { message: "this destination has a control character in it" }
  }

  refuse_joined_line(name)
  name
}

// Returns a name's words as an editor shows them.
fn visible_words(name: Str) -> List<Text> {
  var visible = ""
  for char in name.chars {
    if not unicode.is_default_ignorable(char) { visible.push_char(char) }
  }

  unicode.words(visible).map(word => "{word}")
}

// Names have the same key if they differ only in case, in spacing or in what can't be seen.
pub fn destination_key(name: Str) -> Text { unicode.name_key(visible_words(name).join(" ")) }

// A line that's joined to a destination's would quietly become part of its name.
fn refuse_joined_line(destination: Str) {
  keywords = [Keyword.cars, :set_out, :pick_up, :grade, :curve]
  shown = visible_words(destination)
  for at in 1..shown.size {
    if shown[at][0].is_digit() and keywords.any(keyword => keyword.word == shown[at - 1]) {
      start = "{shown[at - 1]} {shown[at]}"
      fail Mistake {
        message: "'{start}' can't be in a destination's name, so begin a new line with it",
      }
    }
  }
}
