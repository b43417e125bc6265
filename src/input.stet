// What the two input files share: how names are compared, and how mistakes are reported.
import unicode

// A mistake in a file. It has no line if it's about something that the file lacks.
pub data Problem { line: Int? = none, message: Text }

// The failure for a file that can't be used. It has all that was found, so that one edit can mend
// it.
pub data Rejected { problems: List<Problem> }

pub fn reject_if_any(problems: [Problem]) {
  if problems.is_empty() { return }
  fail Rejected { problems: problems.sorted_by(problem => problem.line else Int.max_value()) }
}

// Returns a name as it's printed: in lower case, with single spaces and one encoding of accents.
pub fn printed_name(name: Str) -> Text {
  lowered = unicode.lower(name.replace("İ", "i").replace("I\u{307}", "i"))
  unicode.words(unicode.nfc(lowered)).join(" ")
}

expect printed_name(" IŞIK \t TAMİRİ arıza ") == "işik tamiri arıza"

// Returns the form in which names are compared, so that case, spacing and the encoding of accents
// don't matter. Unlike in `unicode.name_key`, I, i, İ and ı are one letter, and ß isn't ss.
pub fn comparison_key(name: Str) -> Text {
  printed = printed_name(name)
  if printed.is_ascii() { return printed }
  folded = unicode.nfd(printed).split_text("ß").map(part => unicode.fold_full(part)).join("ß")

  // Other programs write İ in lower case as an i with a dot among its accents.
  var key = "", is_on_i = false
  for letter in folded.replace("ı", "i").chars {
    if unicode.category(letter) is not :nonspacing_mark { is_on_i = letter == 'i' }
    if not (is_on_i and letter == '\u{307}') { key.push_char(letter) }
  }

  unicode.nfc(key)
}

expect comparison_key(" Barge \t BREAKDOWN ") == "barge breakdown"
expect comparison_key("STRAẞE") == "straße" and comparison_key("ŻURAW") == "żuraw"

// Returns the runs of letters, so that a word is found whatever signs are next to it.
pub fn plain_words(text: Str) -> List<Str> {
  unicode.split_where(text, letter => not unicode.is_letter(letter))
}

pub fn has_line_break(text: Str) -> Bool {
  text.chars.any(letter => {
    letter is '\n' | '\r' | '\u{b}' | '\u{c}' | '\u{85}' | '\u{2028}' | '\u{2029}'
  })
}
