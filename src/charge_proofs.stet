// Why rounding down and sharing out the spare cents gives fair charges. Only proofs use these.
part of charge

// Each time costs exactly its whole cents and its fraction. A fraction is in sixtieths of a cent
// for an hourly rate, and in 1,440ths for a daily one.
spec fn Rate.splits_into(self, times: [Minutes], cents: [Int], fractions: [Int]) -> Bool {
  cents.size == times.size and fractions.size == times.size and every i in 0..times.size {
    cents[i] >= 0
      and 0 <= fractions[i] < @per.minutes
      and cents[i] * @per.minutes + fractions[i] == @amount.units * times[i]
  }
}

// There are never more spare cents than charges that lost something by being rounded down.
proof fn spare_cents_are_few(
  rate: Rate,
  times: [Minutes],
  cents: [Int],
  fractions: [Int],
  owed: Money,
) {
  require rate.splits_into(times, cents, fractions) and rate.comes_to(times.sum(), owed)
  claim 0 <= owed.units - cents.sum() <= fractions.count(fraction => fraction >= 1)

  splits_add_up(rate, times, cents, fractions)
}

proof fn splits_add_up(rate: Rate, times: [Minutes], cents: [Int], fractions: [Int]) {
  require rate.splits_into(times, cents, fractions)
  claim cents.sum() * rate.per.minutes + fractions.sum() == rate.amount.units * times.sum()
  claim 0 <= fractions.sum() <= fractions.count(fraction => fraction >= 1) * rate.per.minutes
  decreases times.size

  last = times.size - 1
  if last >= 0 {
    splits_add_up(rate, times[..last], cents[..last], fractions[..last])
  }
}

// If the nearest cents have the same total as the charges, then they are the charges. With a cutoff
// below half a cent no charge is below the nearest, and otherwise none is above. So one that
// differs can't be made up for by another.
proof fn shares_give_the_nearest(
  rate: Rate,
  times: [Minutes],
  cents: [Int],
  fractions: [Int],
  extra: [Int],
) {
  require rate.splits_into(times, cents, fractions) and extra.size == times.size
  require any cutoff in 1..rate.per.minutes {
    spare_cents.go_to_the_largest(extra, fractions, cutoff)
  }

  claim if cents.sum() + extra.sum() == times.sum(time => rate.nearest_cents(time)) {
    every i in 0..times.size { cents[i] + extra[i] == rate.nearest_cents(times[i]) }
  }
}
