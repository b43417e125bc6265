import ./minutes { Minute }

// Cuts a holiday that lasts from minute 10 to minute 20.
fn pieces(spells: [(Minute, Minute)], arrived: Minute = 0, departed: Minute = 30) -> List<Text> {
  holiday = Stoppage { from: 10, to: 20, cause: "holiday", excuse: :in_laytime }
  worked = spells.map(((from, to)) => Span { from, to })
  cut([holiday], worked, Span { from: arrived, to: departed })
    .map(piece => { "{piece.from}-{piece.to} {piece.cause}, {piece.excuse.name}" })
}

test "a holiday is cut wherever overtime begins or ends inside it" {
  expect pieces([(5, 12), (12, 14), (19, 25)]) == [
    "10-12 overtime in holiday, not_excused",
    "12-14 overtime in holiday, not_excused",
    "14-19 holiday, in_laytime",
    "19-20 overtime in holiday, not_excused",
  ]
  expect pieces([each((10, 20), (0, 30))]) == ["10-20 overtime in holiday, not_excused"]
}

test "overtime at other times, or of no length, changes nothing" {
  expect pieces([(0, 10), (15, 15), (20, 30)]) == ["10-20 holiday, in_laytime"]
}

test "only the pieces that overlap the stay are kept, and they're kept whole" {
  expect pieces([(12, 14)], 12, 14) == ["12-14 overtime in holiday, not_excused"]
  expect pieces([(12, 14)], 11, 15) == [
    "10-12 holiday, in_laytime",
    "12-14 overtime in holiday, not_excused",
    "14-20 holiday, in_laytime",
  ]
}
