// Takes the excuse away from the parts of holidays and time off that were worked.
import ./laytime { Stoppage }
import ./minutes { Minute, Span }

// Cuts each holiday or time off wherever overtime begins or ends inside it, and returns the pieces
// that overlap the stay. The spells of overtime are in order, and don't overlap.
pub fn cut(closed: [Stoppage], spells: [Span], stay: Span) -> List<Stoppage> {
  worked = spells.filter(spell => spell.from < spell.to)
  var pieces = List<Stoppage>()
  for whole in closed { pieces.append(pieces_of(whole, worked)) }
  pieces.retain(piece => piece.span().overlaps(stay))
  pieces
}

// Some of the pieces may have no length.
fn pieces_of(whole: Stoppage, worked: [Span]) -> List<Stoppage> {
  var pieces = List<Stoppage>(), done = whole.from
  for at in worked.partition_point(spell => spell.to <= whole.from)..worked.size {
    if worked[at].from >= whole.to { break }
    (from, to) = (max(worked[at].from, whole.from), min(worked[at].to, whole.to))
    pieces.push(Stoppage { ..whole, from: done, to: from })
    pieces.push(Stoppage { from, to, cause: "overtime in {whole.cause}", excuse: :not_excused })
    done = to
  }

  pieces.push(Stoppage { ..whole, from: done })
  pieces
}
