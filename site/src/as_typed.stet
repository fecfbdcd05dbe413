import unicode
import ../../share/direction { is_direction_mark }

// Draws a contact or a room with its numbers from left to right, in the order that they were typed.
// A browser would turn them round after a Hebrew or Arabic word, or if their digits are Arabic. The
// words between them keep their own direction.
pub view AsTyped(text: Str) {
  <bdo dir="ltr">
    for i, run in runs(text) key i {
      if run.is_number { {run.text} } else { <bdi dir="ltr">{run.text}</bdi> }
    }
  </bdo>
}

data Run { text: Text, is_number: Bool }

fn runs(text: Str) -> List<Run> {
  var found = List<Run>()
  for c in text.chars {
    if is_direction_mark(c) { continue }
    is_number = unicode.is_digit(c)
    if found.last()?.is_number != is_number { found.push(Run { text: "", is_number }) }
    found[found.size - 1].text.push_char(c)
  }

  found
}
