// Turns time on demurrage into money.
part charge_proofs

import ./minutes { Minutes, minutes_per_day }
import ./spare_cents

pub type Cents = Decimal(2)
pub type Money = Cents where it >= 0

pub table Per | minutes: Int {
  hour        | 60
  day         | minutes_per_day
}

pub data Rate { amount: Money, currency: Text, per: Per }

// Reads a rate such as "2400.00 EUR per day".
pub fn Rate.parse(text: Str) -> Rate? {
  [digits, currency, "per", unit] = text.words().list() else return none
  if currency.size != 3 or not currency.bytes.all(letter => letter is 'A'..='Z') { return none }

  // Refuse "2.400" as well as "2,400", since either mark may mean thousands or a fraction.
  cents = digits.cut('.').1 else ""
  if cents.size > 2 or not digits.bytes.all(byte => byte is '0'..='9' | '.') { return none }

  Rate { amount: try Money.of(try Cents.read(digits)), currency, per: try Per.from_name(unit) }
}

// Holds if `owed` is the exact charge for that many minutes, to the nearest cent with a half going
// up.
pub spec fn Rate.comes_to(self, time: Int, owed: Money) -> Bool {
  unit = if @per is :hour { 60 } else { 24 * 60 }
  -unit < 2 * (owed.units * unit - @amount.units * time) <= unit
}

// Charges by the minute, and rounds half a cent up. Returns none if the amount is too large to
// hold.
pub fn Rate.charge_for(self, time: Minutes) -> Money? {
  // The amount is within half a cent of the exact one, and there always is one if that would fit.
  spec exact_times_per = @amount.units * time
  claim if result is some(owed) {
    -@per.minutes < 2 * (owed.units * @per.minutes - exact_times_per) <= @per.minutes
  }

  claim if exact_times_per <= Int.max_value() * @per.minutes { result is not none }

  cents = try @amount.units.mul_div(time, @per.minutes, :half_up)
  Cents.units(cents)
}

// Holds if `charge` is less than a cent from the exact one for that many minutes.
pub spec fn Rate.is_within_a_cent(self, time: Int, charge: Money) -> Bool {
  unit = if @per is :hour { 60 } else { 24 * 60 }
  -unit < charge.units * unit - @amount.units * time < unit
}

// What a calculator gives for that many minutes, to the nearest cent with a half going up.
pub spec fn Rate.nearest_cents(self, time: Int) -> Int {
  if @per is :hour { (@amount.units * time + 30) / 60 } else { (@amount.units * time + 720) / 1440 }
}

// Says what each of these times costs, so that the charges add up to what's owed for all of them.
// Each is rounded down, and the cents that are left over go to those that lost the most by it.
pub fn Rate.itemize(self, times: [Minutes], owed: Money) -> List<Money> {
  proved require @comes_to(times.sum(), owed)
  claim never panics
  claim result.size == times.size and result.sum(charge => charge.units) == owed.units
  claim every i in 0..times.size { @is_within_a_cent(times[i], result[i]) }

  // No charge differs from a calculator's unless one has to.
  claim if times.sum(time => @nearest_cents(time)) == owed.units {
    every i in 0..times.size { result[i].units == @nearest_cents(times[i]) }
  }

  (cents, fractions) = @round_down(times)
  proof spare_cents_are_few(self, times, cents, fractions, owed)
  extra = spare_cents.share_out(owed.units - cents.sum(), fractions, @per.minutes)
  proof shares_give_the_nearest(self, times, cents, fractions, extra)
  add_cents(cents, extra)
}

// Returns the whole cents that each time costs, and the fractions of a cent that are left.
fn Rate.round_down(self, times: [Minutes]) -> (List<Int>, List<Int>) {
  proved require @amount.units * times.sum() / @per.minutes <= Int.max_value()
  claim @splits_into(times, result.0, result.1)

  var cents = List<Int>(), fractions = List<Int>()
  for time in times {
    exact = i128(@amount.units) * time
    cents.push(Int(exact / @per.minutes))
    fractions.push(Int(exact % @per.minutes))
  }

  (cents, fractions)
}

fn add_cents(cents: [Int], extra: [Int]) -> List<Money> {
  proved require cents.size == extra.size and cents.sum() + extra.sum() <= Int.max_value()
  proved require every i in 0..cents.size { cents[i] >= 0 and extra[i] >= 0 }
  claim result.size == cents.size
    and every i, charge in result { charge.units == cents[i] + extra[i] }
  claim result.sum(charge => charge.units) == cents.sum() + extra.sum()

  var charges = List<Money>()
  for i in 0..cents.size { charges.push(Cents.units(cents[i] + extra[i])) }
  charges
}
