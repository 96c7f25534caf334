// How names are told apart on the page: which look the same, and which part of a long one shows.
import unicode
import ./runs { Run }

// Two names look the same if this is equal. Letters that only resemble each other stay different.
pub fn look_of(name: Str) -> Text {
  var visible = ""
  for char in name.chars {
    if not unicode.is_default_ignorable(char) { visible.push_char(char) }
  }

  unicode.nfd(unicode.words(visible).join(" "))
}

// An empty cell isn't a name.
pub spec fn are_confusable(a: Str, b: Str) -> Bool {
  a != b and a != "" and b != "" and look_of(a) == look_of(b)
}

pub spec fn has_lookalikes(runs: [Run]) -> Bool {
  any a in runs {
    any b in runs {
      are_confusable(a.name, b.name)
        or are_confusable(a.robot, b.robot)
        or are_confusable(a.floor, b.floor)
        or are_confusable(a.load, b.load)
    }
  }
}

// Splits off the last six characters of a run's name, which its row always shows.
pub fn split_name(name: Str) -> (Str, Str) {
  beginning = unicode.first_graphemes(name, max(unicode.grapheme_count(name) - 6, 0))
  (beginning, name[beginning.size..])
}
