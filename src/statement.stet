// Lays out the statement as plain text.
import unicode
import zone { Zone }
import ./charge { Money, Rate }
import ./event_log { Milestone }
import ./facts { Facts }
import ./laytime { Excuse, Period, Stay, TimeSheet, Totals }
import ./minutes { Minute, format_length }
import ./terms { Terms, Trigger }

// Holds if the text has the line that bills this amount.
pub spec fn bills(text: [u8], owed: Money, currency: Str) -> Bool {
  text.contains("AMOUNT OWED: {owed.text().with_commas()} {currency}\n")
}

pub fn render(
  terms: Terms,
  facts: Facts,
  sheet: TimeSheet,
  owed: Money,
  shows_charges: Bool,
) -> Text {
  // A statement can't be made from another stay's periods, or bill anything but their demurrage.
  proved require sheet == laytime.divide(facts.stay)
  proved require terms.rate.comes_to(sheet.totals.demurrage, owed)
  claim bills(result, owed, terms.rate.currency)

  clock = PortClock.for_stay(facts.stay, terms.port_zone)
  sections: List<Text> = [
    "DEMURRAGE STATEMENT\n{terms_table(terms)}",
    "EVENTS\n{events_table(facts, clock)}",
    "STOPPAGES AND HOLIDAYS\n{stoppages_table(facts.stay, clock)}",
    "PERIODS\n{periods_table(sheet, terms, clock, owed, shows_charges)}",
    "TOTALS\n{totals_table(facts.stay, sheet, clock)}",
    amount_lines(terms, sheet, owed),
  ]
  sections.join("\n")
}

type PortClock { port_zone: Zone, shows_offset: Bool }

// If the clocks change, the times need their offsets, or a period's length would look wrong.
fn PortClock.for_stay(stay: Stay, port_zone: Zone) -> PortClock {
  var first = stay.arrived, last = stay.departed
  for stoppage in stay.stoppages {
    first = min(first, stoppage.from)
    last = max(last, stoppage.to)
  }

  PortClock { port_zone, shows_offset: minutes.clocks_change(first, last, port_zone) }
}

fn PortClock.show(self, minute: Minute) -> Text {
  minutes.format_time(minute, @port_zone, @shows_offset)
}

fn terms_table(terms: Terms) -> Text {
  var rows: List<List<Text>> = [["Barge", terms.barge]]
  if terms.customer is some(customer) { rows.push(["Customer", customer]) }
  if terms.port_name is some(name) { rows.push(["Port", name]) }

  var clock_starts = terms.clock_starts.map(describe_trigger).join(" or ")
  if terms.clock_starts.size > 1 { clock_starts += ", whichever is first" }
  zone_name = terms.port_zone.name() else panic("the zone was loaded by its name")
  rows.append([
    ["Times", "{zone_name}, with lengths in elapsed hours:minutes"],
    ["Laytime", format_length(terms.allowance)],
    ["Rate", "{describe_rate(terms)}, charged by the minute"],
    ["Clock starts", clock_starts],
    ["Clock stops", "at {terms.clock_stops.label}"],
  ])
  if terms.office_hours.are_given() { rows.push(["Office hours", terms.office_hours.describe()]) }
  if terms.overtime is some(overtime) { rows.push(["Overtime", overtime.name]) }
  unicode.format_table(rows, [])
}

fn describe_trigger(trigger: Trigger) -> Text {
  if trigger.delay == 0 { return "at {trigger.milestone.label}" }
  "{format_length(trigger.delay)} after {trigger.milestone.label}"
}

fn describe_rate(terms: Terms) -> Text {
  "{describe_money(terms.rate.amount, terms)} per {terms.rate.per.name}"
}

fn describe_money(amount: Money, terms: Terms) -> Text {
  "{amount.text().with_commas()} {terms.rate.currency}"
}

fn events_table(facts: Facts, clock: PortClock) -> Text {
  var events = List<(Minute, Str)>()
  for milestone in Milestone.all {
    if facts.milestones.get(milestone) is some(entry) { events.push((entry.time, milestone.label)) }
  }

  // It's added last so that it's last among its minute's events.
  if facts.notice_took_effect is some(time) and time != facts.milestones[:notice_given].time {
    events.push((time, "notice took effect"))
  }

  var rows = List<List<Text>>()
  for (time, label) in events.sorted_by(event => event.0) { rows.push([clock.show(time), label]) }

  unicode.format_table(rows, [])
}

fn stoppages_table(stay: Stay, clock: PortClock) -> Text {
  if stay.stoppages.is_empty() { return "none\n" }
  var rows: List<List<Text>> = [["From", "To", "Cause", "Under the charter"]]
  for stoppage in stay.stoppages {
    is_outside = stoppage.to <= stay.arrived or stoppage.from >= stay.departed
    effect = if is_outside { "outside the stay" } else { describe_excuse(stoppage.excuse) }
    rows.push([clock.show(stoppage.from), clock.show(stoppage.to), stoppage.cause, effect])
  }

  unicode.format_table(rows, [])
}

table describe_excuse(excuse: Excuse) -> Str {
  :not_excused => "not excused"
  :in_laytime  => "excused while laytime remains"
  :throughout  => "excused throughout"
}

fn periods_table(
  sheet: TimeSheet,
  terms: Terms,
  clock: PortClock,
  owed: Money,
  shows_charges: Bool,
) -> Text {
  proved require laytime.adds_up(sheet.periods, sheet.totals)
  proved require terms.rate.comes_to(sheet.totals.demurrage, owed)

  charges: ChargeColumn? = if shows_charges { charge_column(sheet, terms.rate, owed) } else { none }
  headings: FirstCells = ["No.", "From", "To", "Status", "Laytime", "Demurrage", "Excused"]
  var rows: List<List<Text>> = [periods_row(headings, charges?.heading, "Reason")]
  for index, period in sheet.periods {
    charge = charges.map(column => column.cells[index])
    reason = reason_for(period, terms)
    rows.push(periods_row(period_cells(index + 1, period, clock), charge, reason))
  }

  rows.push(periods_row(total_cells(sheet.totals), charges?.total, ""))

  var alignments: List<unicode.Align> = [:right, :left, :left, :left, :right, :right, :right]
  if shows_charges { alignments.push(:right) }
  unicode.format_table(rows, alignments)
}

// A row's cells before its charge and its reason.
type FirstCells = [Text; 7]

fn period_cells(number: Int, period: Period, clock: PortClock) -> FirstCells {
  (from, to) = (clock.show(period.from), clock.show(period.to))
  length = format_length(period.length())
  match period.status {
    :laytime => ["{number}", from, to, "counted", length, "", ""]
    :demurrage => ["{number}", from, to, "counted", "", length, ""]
    :before_clock | :stopped | :after_clock => ["{number}", from, to, "excused", "", "", length]
  }
}

fn total_cells(totals: Totals) -> FirstCells {
  lengths = [totals.laytime, totals.demurrage, totals.excused].map(format_length)
  ["", "", "", "Total", lengths[0], lengths[1], lengths[2]]
}

// The charge is none if the statement has no such column.
fn periods_row(take first: FirstCells, take charge: Text?, take reason: Text) -> List<Text> {
  var cells = List<Text>()
  cells.reserve(first.size + if charge is none { 1 } else { 2 })
  for cell in take first { cells.push(cell) }
  if take charge is some(cell) { cells.push(cell) }
  cells.push(reason)
  cells
}

// It has a cell for each period.
data ChargeColumn { heading: Text, cells: List<Text>, total: Text }

fn charge_column(sheet: TimeSheet, rate: Rate, owed: Money) -> ChargeColumn {
  proved require laytime.adds_up(sheet.periods, sheet.totals)
  proved require rate.comes_to(sheet.totals.demurrage, owed)

  // Only a period on demurrage carries a charge.
  claim result.cells.size == sheet.periods.size
  claim every i in 0..sheet.periods.size {
    if sheet.periods[i].status is not :demurrage { result.cells[i] == "" }
  }

  // Each of those shows what its own time costs, and they add up to the total, which is what's
  // owed.
  claim result.total == owed.text().with_commas()
  claim any amounts: List<Money> {
    amounts.size == sheet.periods.size
      and amounts.sum(amount => amount.units) == owed.units
      and every i in 0..amounts.size {
        period = sheet.periods[i]
        if period.status is :demurrage {
          result.cells[i] == amounts[i].text().with_commas()
            and rate.is_within_a_cent(period.to - period.from, amounts[i])
        } else {
          amounts[i].units == 0
        }
      }
  }

  // They're what a calculator gives, if those add up.
  claim if sheet.periods.sum(period => if period.status is :demurrage {
    rate.nearest_cents(period.to - period.from)
  } else {
    0
  }) == owed.units {
    every i in 0..sheet.periods.size {
      period = sheet.periods[i]
      if period.status is :demurrage {
        any amount: Money {
          rate.comes_to(period.to - period.from, amount)
            and result.cells[i] == amount.text().with_commas()
        }
      }
    }
  }

  charges = rate.itemize(sheet.periods.map(time_on_demurrage), owed)
  var cells = List<Text>()
  for index, period in sheet.periods {
    cells.push(if period.status is :demurrage { charges[index].text().with_commas() } else { "" })
  }

  ChargeColumn { heading: "Charge ({rate.currency})", cells, total: owed.text().with_commas() }
}

fn time_on_demurrage(period: Period) -> Int {
  if period.status is :demurrage { period.length() } else { 0 }
}

// Says why the period has its status, and then why any other stoppage in it made no difference.
fn reason_for(period: Period, terms: Terms) -> Text {
  var excusing = List<Text>(), others = ""
  for stoppage in period.stoppages {
    if stoppage.stops_clock(period.laytime_left) {
      excusing.push(stoppage.cause)
    } else if stoppage.excuse is :in_laytime {
      others += "; {stoppage.cause} no longer stops the clock"
    } else {
      others += "; {stoppage.cause} isn't excused"
    }
  }

  reason: Text = match period.status {
    :before_clock => "clock not started"
    :laytime => "within laytime"
    :demurrage => "on demurrage"
    :stopped if excusing.size > 1 => "{excusing.join(" + ")} (deducted once)"
    :stopped => excusing[0]
    :after_clock => "clock stopped at {terms.clock_stops.label}"
  }

  reason + others
}

fn totals_table(stay: Stay, sheet: TimeSheet, clock: PortClock) -> Text {
  totals = sheet.totals
  first_charged = sheet.periods.first_where(period => period.status is :demurrage)
  since: Text = if first_charged is some(period) { "from {clock.show(period.from)}" } else { "" }
  unused = stay.allowance - totals.laytime
  rows: List<List<Text>> = [
    ["Whole stay", format_length(stay.departed - stay.arrived)],
    ["Time excused", format_length(totals.excused)],
    ["Time counted", format_length(totals.laytime + totals.demurrage)],
    ["Laytime used", format_length(totals.laytime), "{format_length(unused)} left"],
    ["On demurrage", format_length(totals.demurrage), since],
  ]
  unicode.format_table(rows, [:left, :right])
}

// Shows the sum in full, so that the other party can repeat it on a calculator.
fn amount_lines(terms: Terms, sheet: TimeSheet, owed: Money) -> Text {
  claim bills(result, owed, terms.rate.currency)

  time = sheet.totals.demurrage.with_noun("minute", "minutes")
  sum =
    "{time} x {describe_money(terms.rate.amount, terms)} / {terms.rate.per.minutes.with_commas()}"
  "AMOUNT OWED: {describe_money(owed, terms)}\n{sum}, rounded to two decimals with a half going up\n"
}
