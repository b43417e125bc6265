import ./helpers { least_terms, line_breaks, listed }
import ./laytime { Excuse }

fn problems_in(text: Str) -> List<Text> {
  _ = parse(text) catch e { return listed(e.problems) }
  []
}

fn cause_names(terms: Terms) -> List<Text> { causes.all_of(terms.causes).map(cause => cause.0) }

test "reads every term" {
  terms = parse("""
    \u{feff}# Charter 17

    Barge = Heron #2
    customer = Maas Grain BV
    port = Rotterdam
    time  zone = Europe/Amsterdam
    laytime=1d 12h
    rate = 2400.50 EUR per day
    clock starts = 6h after Notice Given or at work started
    clock stops = at departed
    excused in laytime = Rain, high wind
    excused in laytime = strike
    excused throughout = barge breakdown
    not excused = crane breakdown
    """)
  expect terms.barge == "Heron #2"
  expect terms.customer == "Maas Grain BV" and terms.port_name == "Rotterdam"
  expect terms.port_zone.name() == "Europe/Amsterdam"
  expect terms.allowance == 36 * 60
  expect terms.rate == Rate { amount: 2400.50, currency: "EUR", per: :day }
  expect terms.clock_starts == [
    Trigger { milestone: :notice_given, delay: 360 },
    Trigger { milestone: :work_started, delay: 0 },
  ]
  expect terms.clock_stops == :departed
  expect causes.all_of(terms.causes) == [
    ("rain", :in_laytime),
    ("high wind", :in_laytime),
    ("strike", :in_laytime),
    ("barge breakdown", :throughout),
    ("crane breakdown", :not_excused),
  ]
}

test "the clock stops when work finishes, unless the terms say otherwise" {
  expect parse(least_terms).clock_stops == :work_finished
}

test "every bad or missing term is reported" {
  text = """
    time zone = Rotterdam
    laytime = 36
    laytime = 36h
    rate = 2,400 EUR per day
    clock starts = 6h after notice given or work started
    clock stops = at berthed
    customer =
    port Rotterdam
    holiday = Christmas
    """
  expect problems_in(text) == [
    "1: 'Rotterdam' isn't a time zone such as Europe/Amsterdam",
    "2: '36' isn't a length such as 36h or 1d 12h 30m",
    "3: 'laytime' was already given on line 2",
    "4: '2,400 EUR per day' isn't a rate such as 2400.00 EUR per day or 95 USD per hour",
    "5: '6h after notice given or work started' isn't a start such as 'at berthed' or "
      + "'6h after notice given'",
    "6: 'at berthed' isn't 'at work finished' or 'at departed'",
    "7: 'customer' has no value",
    "8: expected name = value",
    "9: 'Christmas' isn't one holiday, such as '2026-12-25 Christmas Day' or 'every Sunday'",
    "'barge' is missing",
  ]
  expect problems_in(least_terms + "excused = rain")[0].starts_with("6: 'excused' isn't a term")
}

test "a cause is listed only once" {
  expect problems_in(least_terms + "excused in laytime = rain\nnot excused = Rain")
    == ["7: 'rain' is listed twice"]
  expect problems_in(least_terms + "not excused = rain,") == ["6: the list has an empty cause"]
}

test "weather and holidays can't be excused on demurrage" {
  cause = each("weather", "heavy rain", "high winds", "fog/mist", "public holiday")
  expect problems_in(least_terms + "excused throughout = {cause}")
    == ["6: '{cause}' can only be excused in laytime: weather and holidays count on demurrage"]
  expect problems_in(least_terms + "excused throughout = windlass repair, blocked drain") == []
}

test "weather can't be excused on demurrage under another form of its name" {
  cause = each("raining", "too windy", "foggy conditions", "snowstorm", "icy deck", "thunder")
  expect problems_in(least_terms + "excused throughout = strike, {cause}")
    == ["6: '{cause}' can only be excused in laytime: weather and holidays count on demurrage"]
  expect problems_in(least_terms + "excused in laytime = {cause}") == []
  expect problems_in(least_terms + "excused throughout = training, winding gear, police") == []
}

test "each required term is missed if it's left out" {
  lines = least_terms.lines()
  left_out = lines[each(0..5)]
  expect problems_in(least_terms.replace("{left_out}\n", ""))
    == ["'{left_out.cut_text(" = ").0}' is missing"]
}

test "a second line never replaces a term" {
  text = least_terms + "customer = Maas\nport = Rotterdam\nclock stops = at departed\n"
  index = each(0..8)
  line = text.lines()[index]
  expect problems_in(text + line)
    == ["9: '{line.cut_text(" = ").0}' was already given on line {index + 1}"]
}

test "causes add up over several lines" {
  (name, excuse) = each(
    ("excused in laytime", Excuse.in_laytime),
    ("excused throughout", Excuse.throughout),
    ("not excused", Excuse.not_excused),
  )
  expect causes.all_of(parse(least_terms + "{name} = strike\n{name} = GRÈVE, no  trucks").causes)
    == [("strike", excuse), ("grève", excuse), ("no trucks", excuse)]
}

test "case doesn't matter in a length or an event, and a name may have = in it" {
  terms = parse(least_terms.replace("10h", "10H") + "clock stops = At  Departed\nport = A = B")
  expect terms.allowance == 600 and terms.clock_stops == :departed and terms.port_name == "A = B"
}

test "every way to start the clock is read, and one that's unclear refuses them all" {
  starts = "at berthed or 1d after arrived or 90m after notice given"
  expect parse(least_terms.replace("at arrived", starts)).clock_starts == [
    Trigger { milestone: :berthed, delay: 0 },
    Trigger { milestone: :arrived, delay: 1440 },
    Trigger { milestone: :notice_given, delay: 90 },
  ]

  unclear = each("6 after berthed", "6h before berthed", "6h after", "6h", "at noon")
  expect problems_in(least_terms.replace("at arrived", "at arrived or {unclear}")) == [
    "5: 'at arrived or {unclear}' isn't a start such as 'at berthed' or '6h after notice given'",
  ]
}

test "the commonest names for weather and holidays are all recognized" {
  cause = each("snow", "hail", "frost", "ice", "fog", "gale", "storm", "lightning", "weekends")
  expect problems_in(least_terms + "excused throughout = {cause}")
    == ["6: '{cause}' can only be excused in laytime: weather and holidays count on demurrage"]
}

test "terms are refused just when none of their starts comes before their stop" {
  (start, stop, is_refused) = each(
    ("at work finished", "work finished", true),
    ("at departed or 1h after work finished", "work finished", true),
    ("at departed", "departed", true),
    ("at work finished", "departed", false),
    ("at work finished or at berthed", "work finished", false),
  )
  problems = problems_in(least_terms.replace("at arrived", start) + "clock stops = at {stop}")
  expect problems.is_empty() != is_refused
  if is_refused {
    expect problems == ["5: the clock can't start before it stops, at {stop}"]
  }
}

test "whatever a port's time is called for short, it's refused or keeps that port's clocks" {
  seasons = ["2026-01-15 00:00Z", "2026-07-15 00:00Z"].map(text => {
    Moment.from_seconds(minutes.parse_time(text, Zone.new_utc()) * 60)
  })

  for place in tzdata.names() {
    if not place.has('/') or place.starts_with("Etc/") { continue }
    real = parse(least_terms.replace("UTC", place)).port_zone
    expect real.name() == place

    winter = real.offset_at(seasons[0])
    hours = winter.seconds / 3600
    by_offset = if hours < 0 { "Etc/GMT{hours}" } else { "Etc/GMT+{hours}" }
    for name in [winter.name, real.offset_at(seasons[1]).name, by_offset] {
      text = least_terms.replace("UTC", name)
      expect not problems_in(text).is_empty() or seasons.all(moment => {
        parse(text).port_zone.offset_at(moment).seconds == real.offset_at(moment).seconds
      })
    }
  }
}

test "a comment doesn't hide the term after a lone CR" {
  text = least_terms + "# Clause 7\rclock stops = at departed\n"
  expect problems_in(text) == ["6: this has a line break of an unusual kind: type it again"]
}

test "no kind of line break, after any line, loses a term" {
  lines = (
    least_terms
      + "# Clause 7\nclock stops = at departed\nport = Rotterdam\nholiday = 2026-12-25 Noel\n"
      + "holiday = every Sunday\nnot excused = strike\ncustomer = Maas"
  ).lines().map(line => "{line}")
  at = each(1..12)
  line_break = each(line_breaks)
  terms = parse(lines[..at].join("\n") + line_break + lines[at..].join("\n")) catch _ {
    expect line_break != "\n" and line_break != "\r\n"
    return
  }

  expect terms.clock_stops == :departed and terms.port_name == "Rotterdam"
  expect terms.holidays == parse(lines.join("\n")).holidays
  expect cause_names(terms) == ["strike"] and terms.customer == "Maas"
}

test "weather and holidays are recognized in each form that English gives their names" {
  forms = ["rain", "snow", "hail", "sleet", "storm", "thunder", "gust"].flat_map(
    verb => ["s", "ed", "ing", "y"].map(ending => verb + ending)
  )
  compounds = ["wind", "sand", "dust", "ice"].map(kind => kind + "storm")
    + ["fog", "ice", "snow", "wind", "weather"].map(kind => kind + "bound")
  others: List<Text> = [
    "iced", "icing", "drizzling", "freezing", "precipitation", "heatwave", "visibility", "waves",
    "seas", "saturday", "sundays", "christmas", "easter",
  ]

  for word in forms + compounds + others {
    for cause in [word, "stopped ({word})"] {
      expect problems_in(least_terms + "excused throughout = {cause}")
        == ["6: '{cause}' can only be excused in laytime: weather and holidays count on demurrage"]
    }
  }
}

test "a cause that only looks like weather can be excused throughout" {
  causes =
    "grain spill, drained tank, wheelhouse window, heating coil, sea valve, eastern lock shut"
  expect problems_in(least_terms + "excused throughout = {causes}") == []
}

test "time off that can't be used is reported with its line" {
  text = least_terms + "time off = daily 18:00 to 06:00\ntime off = Daily 00:00 to 24:00"
  expect problems_in(text)
    == ["7: 'Daily 00:00 to 24:00' starts and ends at the same time of its day or week"]
}

test "overtime is excused or counts, and is given once" {
  expect parse(least_terms).overtime is none
  expect parse(least_terms + "Overtime = COUNTS").overtime == :counts
  expect problems_in(least_terms + "overtime = half\novertime = counts")
    == ["6: 'half' isn't 'excused' or 'counts'", "7: 'overtime' was already given on line 6"]
}

test "office hours that can't be used are reported with their line" {
  text = least_terms + "office hours = Monday 08:00 to 17:00\noffice hours = Friday 22:00 to 06:00"
  expect problems_in(text) == ["7: 'Friday 22:00 to 06:00' doesn't end after it starts"]
}

const every_term = least_terms + """
  customer = Maas #1
  port = Rotterdam
  clock stops = at departed
  overtime = counts
  holiday = 2026-12-25 Noel
  time off = daily 18:00 to 06:00
  office hours = Monday 08:00 to 17:00
  excused in laytime = rain
  excused throughout = crane #2
  not excused = strike
  """

test "a comment is refused after any term, and skipped on a line of its own" (words: Text) {
  lines = every_term.lines().map(line => "{line}")
  expect lines.map(line => "{line.cut_text(" = ").0}").sorted()
    == Term.all.map(term => "{term.label}").sorted()

  gap = each("", " ")
  said = unicode.words(words).join(" ")
  for comment in ["#", "# {said}", "#see {said}", "##1{said}", "#2 # {said}"] {
    for at, line in lines {
      expect problems_in(every_term.replace(line, line + gap + comment))
        == ["{at + 1}: this has a # with no digit after it: a comment needs a line of its own"]
    }

    expect cause_names(parse("{every_term}\n {comment}")) == ["rain", "crane #2", "strike"]
  }
}

test "a # is part of a name just when a digit is next, in any script" {
  expect parse(least_terms + "port = #1 dock, #\u{662}").port_name == "#1 dock, #\u{662}"
  expect problems_in(least_terms + "port = " + each("# to come", "dock # 2", "dock #B", "#1#"))
    == ["6: this has a # with no digit after it: a comment needs a line of its own"]
}
