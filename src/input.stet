// What the two input files share: how names are compared, and how mistakes are reported.
import unicode

// A mistake in a file. It has no line if it's about something that the file lacks.
pub data Problem { line: Int? = none, message: Text }

// The failure for a file that can't be used. It has all that was found, so that one edit can mend
// it.
pub data Rejected { problems: List<Problem> }

pub fn reject_if_any(problems: [Problem]) {
  if problems.is_empty() { return }
  fail Rejected { problems: problems.sorted_by(problem => problem.line else Int.max_value()) }
}

// Returns the form in which names are compared, so that case, spacing and the encoding of accents
// don't matter. A cause is printed in this form, which `unicode.name_key` would misspell.
pub fn normalize(name: Str) -> Text { unicode.words(unicode.nfc(unicode.lower(name))).join(" ") }

expect normalize(" Barge \t BREAKDOWN ") == "barge breakdown"

// Returns the runs of letters, so that a word is found whatever signs are next to it.
pub fn plain_words(text: Str) -> List<Str> {
  unicode.split_where(text, letter => not unicode.is_letter(letter))
}

pub fn has_line_break(text: Str) -> Bool {
  text.chars.any(letter => {
    letter is '\n' | '\r' | '\u{b}' | '\u{c}' | '\u{85}' | '\u{2028}' | '\u{2029}'
  })
}
