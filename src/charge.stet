// Turns time on demurrage into money.
import ./minutes { Minutes }

pub type Cents = Decimal(2)
pub type Money = Cents where it >= 0

pub table Per | minutes: Int {
  hour        | 60
  day         | 1440
}

pub data Rate { amount: Money, currency: Text, per: Per }

// Reads a rate such as "2400.00 EUR per day".
pub fn Rate.parse(text: Str) -> Rate? {
  [digits, currency, "per", unit] = text.words().list() else return none
  if currency.size != 3 or not currency.bytes.all(letter => letter is 'A'..='Z') { return none }

  // Refuse "2.400" as well as "2,400", since either mark may mean thousands or a fraction.
  cents = digits.cut('.').1 else ""
  if cents.size > 2 or not digits.bytes.all(byte => byte is '0'..='9' | '.') { return none }

  Rate { amount: try Money.of(try Cents.read(digits)), currency, per: try Per.from_name(unit) }
}

// Holds if `owed` is the exact charge for that many minutes, to the nearest cent with a half going
// up.
pub spec fn Rate.comes_to(self, time: Int, owed: Money) -> Bool {
  unit = if @per is :hour { 60 } else { 24 * 60 }
  -unit < 2 * (owed.units * unit - @amount.units * time) <= unit
}

// Charges by the minute, and rounds half a cent up. Returns none if the amount is too large to
// hold.
pub fn Rate.charge_for(self, time: Minutes) -> Money? {
  // The amount is within half a cent of the exact one, and there always is one if that would fit.
  spec exact_times_per = @amount.units * time
  claim if result is some(owed) {
    -@per.minutes < 2 * (owed.units * @per.minutes - exact_times_per) <= @per.minutes
  }

  claim if exact_times_per <= Int.max_value() * @per.minutes { result is not none }

  cents = try @amount.units.mul_div(time, @per.minutes, :half_up)
  Cents.units(cents)
}

// Says what each of these times costs, so that the charges add up to what's owed for all of them.
// Each is rounded down, and the cents that are left over go to those that lost the most by it.
pub fn Rate.itemize(self, times: [Minutes], owed: Money) -> List<Money> {
  proved require @comes_to(times.sum(), owed)

  // A fraction is in sixtieths of a cent for an hourly rate, and in 1,440ths for a daily one.
  var charges = List<Money>(), fractions = List<Int>(), spare_cents = owed.units
  for time in times {
    exact = i128(@amount.units) * time
    cents = Int(exact / @per.minutes)
    charges.push(Cents.units(cents))
    fractions.push(Int(exact % @per.minutes))
    spare_cents -= cents
  }

  cutoff = find_cutoff(fractions, spare_cents, @per.minutes)
  var cents_for_ties = spare_cents - fractions.count(fraction => fraction > cutoff)
  for index, fraction in fractions {
    wins_tie = fraction == cutoff and cents_for_ties > 0
    if wins_tie { cents_for_ties -= 1 }
    if fraction > cutoff or wins_tie { charges[index] += Cents.units(1) }
  }

  charges
}

// Returns a fraction such that there are cents for all that are above it, and none for any below.
fn find_cutoff(fractions: [Int], spare_cents: Int, whole: Int) -> Int {
  var low = 1, high = whole
  while high - low > 1 {
    middle = (low + high) / 2
    if fractions.count(fraction => fraction >= middle) >= spare_cents {
      low = middle
    } else {
      high = middle
    }
  }

  low
}
