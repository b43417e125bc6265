// Turns time on demurrage into money.
import ./minutes { Minutes, minutes_per_day }

pub type Cents = Decimal(2)
pub type Money = Cents where it >= 0

pub table Per | minutes: Int {
  hour        | 60
  day         | minutes_per_day
}

pub data Rate { amount: Money, currency: Text, per: Per }

// Reads a rate such as "2400.00 EUR per day".
pub fn Rate.parse(text: Str) -> Rate? {
  [digits, currency, "per", unit] = text.words().list() else return none
  if currency.size != 3 or not currency.bytes.all(letter => letter is 'A'..='Z') { return none }

  // Refuse "2.400" as well as "2,400", since either mark may mean thousands or a fraction.
  cents = digits.cut('.').1 else ""
  if cents.size > 2 or not digits.bytes.all(byte => byte is '0'..='9' | '.') { return none }

  Rate { amount: try Money.of(try Cents.read(digits)), currency, per: try Per.from_name(unit) }
}

// Holds if `owed` is the exact charge for that many minutes, to the nearest cent with a half going
// up.
pub spec fn Rate.comes_to(self, time: Int, owed: Money) -> Bool {
  unit = if @per is :hour { 60 } else { 24 * 60 }
  -unit < 2 * (owed.units * unit - @amount.units * time) <= unit
}

// Charges by the minute, and rounds half a cent up. Returns none if the amount is too large to
// hold.
pub fn Rate.charge_for(self, time: Minutes) -> Money? {
  // The amount is within half a cent of the exact one, and there always is one if that would fit.
  spec exact_times_per = @amount.units * time
  claim if result is some(owed) {
    -@per.minutes < 2 * (owed.units * @per.minutes - exact_times_per) <= @per.minutes
  }

  claim if exact_times_per <= Int.max_value() * @per.minutes { result is not none }

  cents = try @amount.units.mul_div(time, @per.minutes, :half_up)
  Cents.units(cents)
}

// Holds if `charge` is less than a cent from the exact one for that many minutes.
pub spec fn Rate.is_within_a_cent(self, time: Int, charge: Money) -> Bool {
  unit = if @per is :hour { 60 } else { 24 * 60 }
  -unit < charge.units * unit - @amount.units * time < unit
}

// What a calculator gives for that many minutes, to the nearest cent with a half going up.
pub spec fn Rate.nearest_cents(self, time: Int) -> Int {
  if @per is :hour { (@amount.units * time + 30) / 60 } else { (@amount.units * time + 720) / 1440 }
}

// Says what each of these times costs, so that the charges add up to what's owed for all of them.
// Each is rounded down, and the cents that are left over go to those that lost the most by it.
pub fn Rate.itemize(self, times: [Minutes], owed: Money) -> List<Money> {
  proved require @comes_to(times.sum(), owed)
  claim never panics
  claim result.size == times.size and result.sum(charge => charge.units) == owed.units
  claim every i in 0..times.size { @is_within_a_cent(times[i], result[i]) }

  // No charge differs from a calculator's unless one has to.
  claim if times.sum(time => @nearest_cents(time)) == owed.units {
    every i in 0..times.size { result[i].units == @nearest_cents(times[i]) }
  }

  // A fraction is in sixtieths of a cent for an hourly rate, and in 1,440ths for a daily one.
  var charges = List<Money>(), fractions = List<Int>(), spare_cents = owed.units
  for index, time in times {
    invariant charges.size == index and fractions.size == index
    invariant every i in 0..index {
      0 <= fractions[i] < @per.minutes
        and charges[i].units * @per.minutes + fractions[i] == @amount.units * times[i]
    }

    invariant (owed.units - spare_cents) * @per.minutes + fractions.sum()
      == @amount.units * times[..index].sum()
    invariant 0 <= fractions.sum() <= fractions.count(fraction => fraction >= 1) * @per.minutes

    prove times[..index].sum() + time <= times.sum()
    prove @amount.units * (times[..index].sum() + time) <= @amount.units * times.sum()
    exact = i128(@amount.units) * time
    cents = Int(exact / @per.minutes)
    charges.push(Cents.units(cents))
    fractions.push(Int(exact % @per.minutes))
    spare_cents -= cents
  }

  cutoff = find_cutoff(fractions, spare_cents, @per.minutes)
  var cents_for_ties = spare_cents - fractions.count(fraction => fraction > cutoff)
  proof ties_are_the_difference(fractions, cutoff)
  spec rounded_down = charges
  for index, fraction in fractions {
    invariant charges.size == times.size
    invariant every i in index..times.size { charges[i] == rounded_down[i] }
    invariant every i in 0..index {
      (charges[i].units == rounded_down[i].units and fractions[i] <= cutoff)
        or (charges[i].units == rounded_down[i].units + 1 and fractions[i] >= cutoff)
    }

    invariant 0 <= cents_for_ties <= fractions[index..].count(later => later == cutoff)
    invariant charges.sum(charge => charge.units)
        + cents_for_ties
        + fractions[index..].count(later => later > cutoff)
      == owed.units

    // If the cutoff is below half a cent, no charge is below the nearest, and otherwise none is
    // above. So one that differs can't be made up for by another.
    invariant if 2 * cutoff < @per.minutes {
      charges[..index].sum(charge => charge.units)
        >= times[..index].sum(time => @nearest_cents(time))
    } else {
      charges[..index].sum(charge => charge.units)
        <= times[..index].sum(time => @nearest_cents(time))
    }

    invariant if charges[..index].sum(charge => charge.units)
        == times[..index].sum(time => @nearest_cents(time)) {
      every i in 0..index { charges[i].units == @nearest_cents(times[i]) }
    }

    prove charges[index].units <= charges.sum(charge => charge.units)
    prove fractions[index..].count(later => later > cutoff) >= if fraction > cutoff { 1 } else { 0 }
    wins_tie = fraction == cutoff and cents_for_ties > 0
    if wins_tie { cents_for_ties -= 1 }
    if fraction > cutoff or wins_tie { charges[index] += Cents.units(1) }
  }

  charges
}

// Returns a fraction such that there are cents for all that are above it, and none for any below.
fn find_cutoff(fractions: [Int], spare_cents: Int, whole: Int) -> Int {
  proved require whole > 1 and every fraction in fractions { fraction < whole }
  proved require 0 <= spare_cents <= fractions.count(fraction => fraction >= 1)
  claim 1 <= result < whole
  claim fractions.count(fraction => fraction > result)
    <= spare_cents
    <= fractions.count(fraction => fraction >= result)

  var low = 1, high = whole
  while high - low > 1 {
    middle = low + (high - low) / 2
    if fractions.count(fraction => fraction >= middle) >= spare_cents {
      low = middle
    } else {
      high = middle
    }
  }

  low
}

proof fn ties_are_the_difference(fractions: [Int], cutoff: Int) {
  claim fractions.count(fraction => fraction == cutoff)
    == fractions.count(fraction => fraction >= cutoff)
      - fractions.count(fraction => fraction > cutoff)
}
