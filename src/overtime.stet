// Takes the excuse away from the parts of holidays and time off that were worked.
import ./laytime { Excuse, Stoppage, covers }
import ./minutes { Span, is_in_any }

// Each spell ends before the next begins, or just as it does.
pub spec fn are_in_turn(spells: [Span]) -> Bool {
  every j in 0..spells.size {
    spells[j].from <= spells[j].to and every i in 0..j { spells[i].to <= spells[j].from }
  }
}

// The excuse that a holiday or time off gives a minute, if overtime counts.
pub spec fn excuse_at(spells: [Span], minute: Int) -> Excuse {
  if is_in_any(spells, minute) { :not_excused } else { :in_laytime }
}

pub spec fn is_part_of(piece: Stoppage, whole: Stoppage) -> Bool {
  whole.from <= piece.from and piece.to <= whole.to and piece.excuse is not :throughout
}

// Cuts each holiday or time off wherever overtime begins or ends inside it, and returns the pieces
// that overlap the stay.
pub fn cut(scheduled: [Stoppage], spells: [Span], stay: Span) -> List<Stoppage> {
  proved require are_in_turn(spells)
  proved require every whole in scheduled { whole.excuse is :in_laytime }

  // The pieces cover the same minutes of the stay, and only the worked ones lose their excuse.
  claim every minute in stay.from..stay.to {
    every excuse: Excuse {
      covers(result, minute, excuse)
        == (covers(scheduled, minute, :in_laytime) and excuse == excuse_at(spells, minute))
    }
  }

  claim every piece in result {
    piece.span().overlaps(stay) and any whole in scheduled { is_part_of(piece, whole) }
  }

  worked = spells.filter(spell => spell.from < spell.to)
  prove every minute: Int { is_in_any(worked, minute) == is_in_any(spells, minute) }
  var pieces = List<Stoppage>()
  for at, whole in scheduled {
    invariant every minute: Int {
      every excuse: Excuse {
        covers(pieces, minute, excuse)
          == (covers(scheduled[..at], minute, :in_laytime) and excuse == excuse_at(worked, minute))
      }
    }

    pieces.append(pieces_of(whole, worked))
  }

  pieces.retain(piece => piece.span().overlaps(stay))
  pieces
}

// Some of the pieces may have no length.
fn pieces_of(whole: Stoppage, worked: [Span]) -> List<Stoppage> {
  require whole.from <= whole.to
  proved require are_in_turn(worked) and whole.excuse is :in_laytime
  claim every minute: Int {
    every excuse: Excuse {
      covers(result, minute, excuse)
        == (whole.from <= minute < whole.to and excuse == excuse_at(worked, minute))
    }
  }

  claim every piece in result { is_part_of(piece, whole) }

  var pieces = List<Stoppage>(), done = whole.from
  for at in worked.partition_point(spell => spell.to <= whole.from)..worked.size {
    invariant whole.from <= done <= whole.to
    invariant every i in 0..at { min(worked[i].to, whole.to) <= done }
    invariant every i in at..worked.size {
      whole.from < worked[i].to and done <= max(worked[i].from, whole.from)
    }

    invariant every minute: Int {
      every excuse: Excuse {
        covers(pieces, minute, excuse)
          == (whole.from <= minute < done and excuse == excuse_at(worked, minute))
      }
    }

    if worked[at].from >= whole.to { break }
    (from, to) = (max(worked[at].from, whole.from), min(worked[at].to, whole.to))
    pieces.push(Stoppage { ..whole, from: done, to: from })
    pieces.push(Stoppage { from, to, cause: "overtime in {whole.cause}", excuse: :not_excused })
    done = to
  }

  pieces.push(Stoppage { ..whole, from: done })
  pieces
}
