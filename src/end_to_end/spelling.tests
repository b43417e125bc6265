// How causes and other names are matched and printed, whatever their case and accents.
import unicode
import server/scenarios { run_command }
import ../helpers { least_terms }
import ../main { statement_of }
import ./support {
  amount_owed, day_in_port, day_stopped_by, day_with, day_with_stoppage, reasons, refusal, section,
  with_files,
}

test "a cause is printed as the terms spell it, in lower case" {
  (listed, logged, printed) = each(
    ("TAMİR", "tamır", "tamir"),
    ("ARIZA", "arıza", "ariza"),
    ("Arıza", "ARİZA", "arıza"),
    ("ΠΑΓΟΣ", "παγοσ", "παγος"),
  )
  text = statement_of(day_stopped_by(logged, logged), least_terms + "not excused = {listed}")
  expect section(text, "STOPPAGES AND HOLIDAYS")[1].contains("  {printed}  ")
  expect reasons(text).has("on demurrage; {printed} isn't excused")
}

test "a name that isn't known is reported once, as its file spells it" with scenarios {
  (log, more_terms, problem) = each(
    (day_stopped_by("Yağış", "YAĞIŞ"), "", "log.csv:3: the terms don't list 'yağış' as "),
    (day_with("2026-03-29 10:00,Varış,\n"), "", "log.csv:3: 'varış' isn't an event"),
    (day_in_port, "Alıcı = Maas", "terms.txt:6: 'alıcı' isn't a term"),
  )
  with_files(log, least_terms + more_terms, () => {
    result = run_command("log.csv terms.txt")
    expect result.exit_code == 1 and result.stderr.lines().size == 2
    expect result.stderr.starts_with(problem)
  })
}

test "a cause is the same whether its accent is one character or two" {
  log = day_with_stoppage("gre\u{300}ve", "29 01:00", "29 02:00")
  charter = least_terms + "excused throughout = gr\u{e8}ve\n"
  expect statement_of(log, charter).contains("AMOUNT OWED: 100.00 EUR\n")
  expect statement_of(log, charter + "not excused = gre\u{300}ve") fails :bad_terms(_)
}

test "a cause in capitals that drop its accent is another cause" with scenarios {
  charter = least_terms + "excused throughout = βλάβη"
  with_files(day_stopped_by("ΒΛΑΒΗ", "ΒΛΑΒΗ"), charter, () => {
    expect run_command("log.csv terms.txt") == refusal(
      "log.csv:3: the terms don't list 'βλαβη' as excused in laytime, excused throughout or not excused"
    )
  })
}

test "being rained off doesn't stop the clock on demurrage" {
  log = day_with_stoppage("rained off", "29 10:00", "29 12:00")
  expect statement_of(log, least_terms + "excused throughout = rained off") fails :bad_terms(_)
}

test "a Turkish İ or ı doesn't hide a repeated cause, or weather" with scenarios {
  weather = "can only be excused in laytime: weather and holidays count on demurrage"
  (lines, problem) = each(
    ("excused throughout = TAMİR\nnot excused = tamir", "7: 'tamir' is listed twice"),
    ("excused throughout = ARIZA\nnot excused = arıza", "7: 'arıza' is listed twice"),
    ("excused throughout = RAİN", "6: 'rain' {weather}"),
    ("excused throughout = raın", "6: 'raın' {weather}"),
  )
  with_files(day_stopped_by("TAMİR", "TAMİR"), least_terms + lines, () => {
    expect run_command("log.csv terms.txt") == refusal("terms.txt:{problem}")
  })
}

// Gives the text in capitals and in lower case, by the usual rules and by Turkish ones.
fn in_each_case(text: Str) -> List<Text> {
  [
    unicode.upper(text),
    unicode.lower(text),
    unicode.upper(text.replace("i", "İ")),
    unicode.lower(text.replace("I", "ı").replace("İ", "i")),
  ]
}

test "a cause is the same in any case, whichever of Unicode's letters it has, apart from ß" {
  for code in 0..0x2_0000 {
    letter = Char.of(u32(code)) else continue
    if in_each_case("{letter}").all(other => other == "{letter}") or letter == 'ß' { continue }

    // Sigma has a form for the end of a word, and an accent may follow any letter.
    cause = unicode.nfd("{letter}\u{323}") + "x{letter}"
    charter = least_terms + "excused throughout = {cause}\n"
    expected = statement_of(day_stopped_by(cause, cause), charter)
    expect amount_owed(expected) == 100_00
    for other in Set.of(in_each_case(cause)) {
      expect statement_of(day_stopped_by(other, cause), charter) == expected
      expect statement_of(day_in_port, "{charter}not excused = {other}") fails :bad_terms(_)
    }
  }
}
