// Stays that are made up at random, and checked against a separate count of their time.
import random
import ../helpers { least_terms }
import ../main { statement_of }
import ../model { Harbor, Voyage }
import ./support { amount_owed, section }

// Steps of five hours from Saturday 2026-12-05 00:00. There are few, so that events often coincide.
type Step = Int where 0 <= it <= 14

fn written(hour: Int) -> Text {
  "2026-12-{(5 + hour / 24).zero_pad(2)} {(hour % 24).zero_pad(2)}:00"
}

test "the other party can check every printed line against the log" (
  milestones: [Step; 4],
  spans: [[Step; 2]; 3],
  allowance: Step,
) {
  [arrived, notice, finished, departed] = milestones.sorted().map(step => step * 5) else {
    panic("there are four")
  }

  var log = "time,event,cause\n{written(departed)},departed,\n{written(arrived)},arrived,\n"
    + "{written(notice)},notice given,\n{written(finished)},work finished,\n"
  hours = spans.map(span => (min(span[0], span[1]) * 5, max(span[0], span[1]) * 5))
  for index, cause in ["rain", "breakdown", "no trucks"] {
    log += "{written(hours[index].0)},stoppage began,{cause}\n"
    log += "{written(hours[index].1)},stoppage ended,{cause}\n"
  }

  charter = least_terms
      .replace("10h", "{allowance}h")
      .replace("at arrived", "2h after notice given")
    + "holiday = every Sunday\nexcused in laytime = rain\nexcused throughout = breakdown\n"
    + "not excused = no trucks"
  text = statement_of(log, charter)

  rows = section(text, "PERIODS")
  var hour = arrived, counted = 0
  for row in rows[1..rows.size - 1] {
    [_, _, from_day, from_time, _, to_day, to_time, status, length, ..] = row.words().list() else {
      panic("the row is too short")
    }

    expect "{from_day} {from_time}" == written(hour)
    for _ in 0..(length.strip_suffix(":00")?.to_int() else panic("that's not whole hours")) {
      in_force = hours.map(((from, to)) => from <= hour < to)
      has_laytime = counted < allowance
      is_excused = not (notice + 2 <= hour < finished)
        or in_force[1]
        or (has_laytime and (in_force[0] or 24 <= hour < 48))
      expect status == if is_excused { "excused" } else { "counted" }

      // A length ends where its column's heading does.
      column = if is_excused { "Excused" } else if has_laytime { "Laytime" } else { "Demurrage" }
      expect row[..rows[0].cut_text(column).0.size + column.size].ends_with(" {length}")
      if not is_excused { counted += 1 }
      hour += 1
    }

    expect "{to_day} {to_time}" == written(hour)
  }

  expect hour == departed
  (used, over) = (min(counted, allowance), max(counted - allowance, 0))
  excused = departed - arrived - counted
  expect rows[rows.size - 1].words().list().join(" ") == "Total {used}:00 {over}:00 {excused}:00"
  expect section(text, "TOTALS").map(line => "{line.words().get(2) else "missing"}")
    == [departed - arrived, excused, counted, used, over].map(total => "{total}:00")
  expect text.contains("AMOUNT OWED: {(over * 100).with_commas()}.00 EUR\n")
}

fn shuffled_log(take rows: List<Text>, seed: u64) -> Text {
  var rng = random.new(seed)
  rng.shuffle(edit rows)
  "time,event,cause\n{rows.join("\n")}\n"
}

test "the whole statement is the one that a model works out a minute at a time" (
  harbor: Harbor,
  seed: u64,
) {
  voyage = Voyage.new(harbor, seed)
  text = statement_of(shuffled_log(voyage.log_rows(), seed), voyage.terms_text())
  expect text == voyage.statement()
}

test "the whole statement is the model's under a charter with working hours too" (
  harbor: Harbor,
  seed: u64,
) {
  voyage = Voyage.new(harbor, seed).with_working_hours(seed)
  text = statement_of(shuffled_log(voyage.log_rows(), seed), voyage.terms_text())
  expect text == voyage.statement()
}

test "the whole statement is the model's with charges too" (harbor: Harbor, seed: u64) {
  voyage = Voyage.new(harbor, seed).with_working_hours(seed)
  log = shuffled_log(voyage.log_rows(), seed)
  expect statement_of(log, voyage.terms_text(), shows_charges: true)
    == voyage.statement(with_charges: true)
}

test "losing or repeating a row never gives a statement, unless it's one that nothing needs" (
  harbor: Harbor,
  seed: u64,
) {
  voyage = Voyage.new(harbor, seed)
  (rows, charter) = (voyage.log_rows(), voyage.terms_text())
  for index, row in rows {
    expect statement_of(shuffled_log(rows + [row], seed), charter) fails :bad_log(_)

    var fewer = copy rows
    fewer.remove(index)
    event = row.split(',').list()[1]
    if event is "notice given" | "berthed" | "work started" | "work finished"
        and not charter.contains(event) {
      expect statement_of(shuffled_log(fewer, seed), charter).cut_text("STOPPAGES").1
        == voyage.statement().cut_text("STOPPAGES").1
    } else {
      expect statement_of(shuffled_log(fewer, seed), charter) fails :bad_log(_)
    }
  }
}

test "losing or repeating a row of overtime, or of the work around it, never gives a statement" (
  harbor: Harbor,
  seed: u64,
) {
  voyage = Voyage.new(harbor, seed).with_working_hours(seed)
  (rows, charter) = (voyage.log_rows(), voyage.terms_text())
  if not rows.any(row => row.contains("overtime")) { return }
  for index, row in rows {
    if not (row.contains("overtime") or row.contains("work")) { continue }
    var fewer = copy rows
    fewer.remove(index)
    expect statement_of(shuffled_log(fewer, seed), charter) fails :bad_log(_)
    expect statement_of(shuffled_log(rows + [row], seed), charter) fails :bad_log(_)
  }
}

test "logging overtime never lowers the bill, and changes nothing if it's excused" (
  harbor: Harbor,
  seed: u64,
) {
  voyage = Voyage.new(harbor, seed).with_working_hours(seed)
  (rows, charter) = (voyage.log_rows(), voyage.terms_text())
  worked = statement_of(shuffled_log(rows, seed), charter)
  idle = statement_of(shuffled_log(rows.filter(row => not row.contains("overtime")), seed), charter)
  expect amount_owed(worked) >= amount_owed(idle)
  if not charter.contains("overtime = counts") { expect worked == idle }
}

fn with_any_i(text: Str, edit rng: random.Rng) -> Text {
  var typed = ""
  for letter in text.chars {
    typed += if letter == 'i' { ["I", "i", "İ", "ı", "I\u{307}"][rng.below(5)] } else { "{letter}" }
  }

  typed
}

test "I, i, İ and ı are one letter wherever case doesn't matter" (harbor: Harbor, seed: u64) {
  voyage = Voyage.new(harbor, seed).with_working_hours(seed)
  var rng = random.new(seed)
  log = with_any_i(shuffled_log(voyage.log_rows(), seed), edit rng)
  charter = with_any_i(voyage.terms_text().replace(harbor.zone_name, "ZONE"), edit rng)
  text = statement_of(log, charter.replace("ZONE", harbor.zone_name))
  expect text.replace("ı", "i") == voyage.statement()
}
