// Divides a barge's stay into periods, and decides which of them count.
part laytime_proofs

import ./minutes { Minute, Minutes, Span }

// When the charter lets a stoppage stop the clock.
pub type Excuse = not_excused | in_laytime | throughout

// A stretch of time that the charter may excuse. It's either logged, or scheduled by the terms as a
// holiday or time off. Overtime cuts a scheduled one into pieces, worked and not, and each of those
// is a Stoppage too. Like a period, it includes the minute `from` but not the minute `to`.
pub data Stoppage { from: Minute, to: Minute, cause: Text, excuse: Excuse }

// The stoppages may be in any order, overlap, and reach outside the stay.
pub data Stay {
  arrived: Minute,
  clock_starts: Minute,
  clock_stops: Minute,
  departed: Minute,
  allowance: Minutes,
  stoppages: List<Stoppage>,
} where arrived <= clock_starts <= clock_stops <= departed

// Laytime and demurrage are counted, and the rest are excused.
pub type Status = before_clock | laytime | demurrage | stopped | after_clock

pub data Period {
  from: Minute,
  to: Minute,
  status: Status,
  laytime_left: Minutes,      // at the start of the period
  stoppages: List<Stoppage>,  // those in force, or none if the period is outside the clock's hours
}

pub data Totals { laytime: Minutes = 0, demurrage: Minutes = 0, excused: Minutes = 0 }

// The periods in order, and what they add up to.
pub data TimeSheet { periods: List<Period>, totals: Totals }

pub fn Period.length(self) -> Int { @to - @from }

pub fn Stay.span(self) -> Span { Span { from: @arrived, to: @departed } }
pub fn Stoppage.span(self) -> Span { Span { from: @from, to: @to } }

pub fn Stoppage.stops_clock(self, laytime_left: Int) -> Bool {
  match @excuse {
    :not_excused => false
    :in_laytime => laytime_left > 0
    :throughout => true
  }
}

// Each period has some length, and starts where the one before it ends.
pub spec fn runs_unbroken(periods: [Period], from: Int, to: Int) -> Bool {
  if periods.size == 0 { return from == to }
  periods[0].from == from
    and periods[periods.size - 1].to == to
    and (every period in periods { period.from < period.to })
    and (every i in 1..periods.size { periods[i - 1].to == periods[i].from })
}

pub spec fn adds_up(periods: [Period], totals: Totals) -> Bool {
  totals.laytime == periods.sum(p => if p.status is :laytime { p.to - p.from } else { 0 })
    and totals.demurrage == periods.sum(p => if p.status is :demurrage { p.to - p.from } else { 0 })
    and totals.excused
      == periods.sum(p => if p.status is :laytime | :demurrage { 0 } else { p.to - p.from })
}

pub spec fn is_covered(stay: Stay, minute: Int, excuse: Excuse) -> Bool {
  covers(stay.stoppages, minute, excuse)
}

pub spec fn covers(stoppages: [Stoppage], minute: Int, excuse: Excuse) -> Bool {
  any stoppage in stoppages {
    stoppage.excuse == excuse and stoppage.from <= minute < stoppage.to
  }
}

// Holds if the minute is in one of the stoppages, whatever its excuse.
pub spec fn any_in_force(stoppages: [Stoppage], minute: Int) -> Bool {
  any stoppage in stoppages { stoppage.from <= minute < stoppage.to }
}

// The charter's rule for one minute, given how many were counted before it.
pub spec fn status_of(stay: Stay, minute: Int, counted: Int) -> Status {
  if minute < stay.clock_starts { return :before_clock }
  if minute >= stay.clock_stops { return :after_clock }
  if is_covered(stay, minute, :throughout) { return :stopped }
  if counted >= stay.allowance { return :demurrage }
  if is_covered(stay, minute, :in_laytime) { :stopped } else { :laytime }
}

// Applies that rule to each minute in turn.
pub spec fn counted_before(stay: Stay, minute: Int) -> Int {
  decreases minute - stay.arrived

  if minute <= stay.arrived { return 0 }
  counted = counted_before(stay, minute - 1)
  if status_of(stay, minute - 1, counted) is :laytime | :demurrage { counted + 1 } else { counted }
}

pub spec fn minutes_over(stay: Stay) -> Int {
  max(counted_before(stay, stay.departed) - stay.allowance, 0)
}

pub spec fn follows_charter(period: Period, stay: Stay) -> Bool {
  every minute in period.from..period.to {
    period.status == status_of(stay, minute, counted_before(stay, minute))
  }
}

// While the clock runs, a period lists just the stoppages that are in force in each of its minutes,
// and each as often as the stay has it. At other times it lists none.
pub spec fn has_true_reasons(period: Period, stay: Stay) -> Bool {
  if period.status is :before_clock | :after_clock { return period.stoppages.size == 0 }
  is_permutation(period.stoppages, in_force_at(stay.stoppages, period.from))
    and (every stoppage in period.stoppages {
      stay.stoppages.has(stoppage) and stoppage.from <= period.from and period.to <= stoppage.to
    })
    and (every stoppage in stay.stoppages {
      if stoppage.from < period.to and period.from < stoppage.to { period.stoppages.has(stoppage) }
    })
}

pub spec fn in_force_at(stoppages: [Stoppage], minute: Int) -> [Stoppage] {
  stoppages.filter(stoppage => stoppage.from <= minute < stoppage.to)
}

// The statement words its reasons by the laytime that a period says is left.
pub spec fn knows_laytime_left(period: Period, stay: Stay) -> Bool {
  period.laytime_left == max(stay.allowance - counted_before(stay, period.from), 0)
}

pub fn divide(stay: Stay) -> TimeSheet {
  // The periods cover the whole stay, once, and add up to the totals.
  claim runs_unbroken(result.periods, stay.arrived, stay.departed)
  claim adds_up(result.periods, result.totals)
  claim result.totals.laytime + result.totals.demurrage + result.totals.excused
    == stay.departed - stay.arrived

  // The result is the same as going through the stay a minute at a time.
  claim every period in result.periods { follows_charter(period, stay) }
  claim result.totals.laytime == min(counted_before(stay, stay.departed), stay.allowance)
  claim result.totals.demurrage == minutes_over(stay)

  // A period's reasons are the stoppages that were in force, and they lasted for all of it.
  claim every period in result.periods { has_true_reasons(period, stay) }
  claim every period in result.periods { knows_laytime_left(period, stay) }

  // Nobody gets more laytime than the charter allows, or is charged before it's all used.
  claim result.totals.laytime <= stay.allowance
  claim if result.totals.demurrage > 0 { result.totals.laytime == stay.allowance }

  var periods = List<Period>(), totals = Totals {}, sweep = Sweep.new(stay.stoppages)
  var now = stay.arrived
  while now < stay.departed {
    invariant stay.arrived <= now <= stay.departed
    invariant runs_unbroken(periods, stay.arrived, now) and adds_up(periods, totals)
    invariant totals.laytime + totals.demurrage + totals.excused == now - stay.arrived
    invariant totals.laytime <= stay.allowance
    invariant if totals.demurrage > 0 { totals.laytime == stay.allowance }

    invariant totals.laytime + totals.demurrage == counted_before(stay, now)
    invariant every period in periods { follows_charter(period, stay) }
    invariant every period in periods { has_true_reasons(period, stay) }
    invariant every period in periods { knows_laytime_left(period, stay) }
    invariant sweep.tracks(stay.stoppages, now)

    sweep.advance_to(now)
    period = period_from(now, stay, sweep, stay.allowance - totals.laytime)
    proof steady(stay, period.from, period.to, period.status)
    match period.status {
      :laytime => totals.laytime += period.length()
      :demurrage => totals.demurrage += period.length()
      :before_clock | :stopped | :after_clock => totals.excused += period.length()
    }

    now = period.to
    periods.push(period)
  }

  TimeSheet { periods, totals }
}

// Returns the period that lasts from this minute until something next changes.
fn period_from(from: Minute, stay: Stay, sweep: Sweep, laytime_left: Minutes) -> Period {
  proved require sweep.is_at(stay.stoppages, from) and from < stay.departed
  proved require laytime_left == max(stay.allowance - counted_before(stay, from), 0)
  claim result.from == from and from < result.to <= stay.departed
  claim every minute in from..result.to {
    result.status == status_of(stay, minute, counted_before(stay, from))
  }

  claim has_true_reasons(result, stay) and result.laytime_left == laytime_left
  claim if result.status is :laytime { result.to - from <= laytime_left }

  if from < stay.clock_starts {
    return Period {
      from,
      to: stay.clock_starts,
      status: :before_clock,
      laytime_left,
      stoppages: [],
    }
  }

  if from >= stay.clock_stops {
    return Period { from, to: stay.departed, status: :after_clock, laytime_left, stoppages: [] }
  }

  status: Status = if sweep.in_force.any(stoppage => stoppage.stops_clock(laytime_left)) {
    :stopped
  } else if laytime_left > 0 {
    :laytime
  } else {
    :demurrage
  }

  var to = sweep.next_change(stay.clock_stops)
  if status is :laytime { to = min(to, from + laytime_left) }
  Period { from, to, status, laytime_left, stoppages: sweep.in_force }
}

// Moves forward through time, and keeps track of which stoppages are in force.
type Sweep { by_start: List<Stoppage>, begun: Size, in_force: List<Stoppage> }

// Holds if the sweep can be advanced to `now`.
spec fn Sweep.tracks(self, stoppages: [Stoppage], now: Int) -> Bool {
  @begun <= @by_start.size
    and is_permutation(@by_start, stoppages)
    and (every stoppage in stoppages { @by_start.has(stoppage) })
    and (every stoppage in @by_start { stoppages.has(stoppage) })
    and (every i in 0..@by_start.size {
      every j in i..@by_start.size { @by_start[i].from <= @by_start[j].from }
    })
    and (every i in 0..@begun { @by_start[i].from <= now })
    and (every i in 0..@begun { @by_start[i].to <= now or @in_force.has(@by_start[i]) })
    and (every stoppage in @in_force { stoppages.has(stoppage) and stoppage.from <= now })
    and (every stoppage: Stoppage {
      if now < stoppage.to {
        @in_force.count_of(stoppage) == @by_start[..@begun].count_of(stoppage)
      }
    })
}

// Holds once it has been.
spec fn Sweep.is_at(self, stoppages: [Stoppage], now: Int) -> Bool {
  @tracks(stoppages, now)
    and (every i in @begun..@by_start.size { now < @by_start[i].from })
    and (every stoppage in @in_force { now < stoppage.to })
}

fn Sweep.new(stoppages: [Stoppage]) -> Sweep {
  Sweep { by_start: stoppages.sorted_by(stoppage => stoppage.from), begun: 0, in_force: [] }
}

fn Sweep.advance_to(edit self, now: Minute) {
  while @begun < @by_start.size and @by_start[@begun].from <= now {
    @in_force.push(@by_start[@begun])
    @begun += 1
  }

  @in_force.retain(stoppage => now < stoppage.to)
}

// Returns when a stoppage next begins or ends, or `limit` if that's sooner.
fn Sweep.next_change(self, limit: Minute) -> Minute {
  claim result <= limit and every stoppage in @in_force { result <= stoppage.to }
  claim if @begun < @by_start.size { result <= @by_start[@begun].from }

  var soonest = limit
  if @by_start.get(@begun) is some(next) { soonest = min(soonest, next.from) }
  for stoppage in @in_force { soonest = min(soonest, stoppage.to) }
  soonest
}
