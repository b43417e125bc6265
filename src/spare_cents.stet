// Shares out the cents that are left over when several amounts are rounded down.

// Returns the cents that each amount gets back, which are one or none. They go to those that lost
// the largest fractions, and of equal ones, to the earliest. `whole` of a fraction's units make a
// cent.
pub fn share_out(spare_cents: Int, fractions: [Int], whole: Int) -> List<Int> {
  proved require whole > 1 and every fraction in fractions { fraction < whole }
  proved require 0 <= spare_cents <= fractions.count(fraction => fraction >= 1)
  claim result.size == fractions.size and result.sum() == spare_cents
  claim any cutoff in 1..whole { go_to_the_largest(result, fractions, cutoff) }

  cutoff = find_cutoff(fractions, spare_cents, whole)
  var cents_for_ties = spare_cents - fractions.count(fraction => fraction > cutoff)
  proof ties_are_the_difference(fractions, cutoff)
  var shares = List<Int>()
  for index, fraction in fractions {
    invariant shares.size == index and go_to_the_largest(shares, fractions, cutoff)
    invariant 0 <= cents_for_ties <= fractions[index..].count(later => later == cutoff)
    invariant shares.sum() + cents_for_ties + fractions[index..].count(later => later > cutoff)
      == spare_cents

    wins_tie = fraction == cutoff and cents_for_ties > 0
    if wins_tie { cents_for_ties -= 1 }
    shares.push(if fraction > cutoff or wins_tie { 1 } else { 0 })
  }

  shares
}

// Each fraction above the cutoff has a cent, and none below it does.
pub spec fn go_to_the_largest(shares: [Int], fractions: [Int], cutoff: Int) -> Bool {
  shares.size <= fractions.size and every i, share in shares {
    (share == 0 and fractions[i] <= cutoff) or (share == 1 and fractions[i] >= cutoff)
  }
}

// Returns a fraction such that there are cents for all that are above it, and none for any below.
fn find_cutoff(fractions: [Int], spare_cents: Int, whole: Int) -> Int {
  proved require whole > 1 and every fraction in fractions { fraction < whole }
  proved require 0 <= spare_cents <= fractions.count(fraction => fraction >= 1)
  claim 1 <= result < whole
  claim fractions.count(fraction => fraction > result)
    <= spare_cents
    <= fractions.count(fraction => fraction >= result)

  var low = 1, high = whole
  while high - low > 1 {
    middle = low + (high - low) / 2
    if fractions.count(fraction => fraction >= middle) >= spare_cents {
      low = middle
    } else {
      high = middle
    }
  }

  low
}

proof fn ties_are_the_difference(fractions: [Int], cutoff: Int) {
  claim fractions.count(fraction => fraction == cutoff)
    == fractions.count(fraction => fraction >= cutoff)
      - fractions.count(fraction => fraction > cutoff)
}
