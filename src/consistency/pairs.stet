// Pairs starts with ends, for one cause of stoppage or for overtime.
part of consistency

// Matches each start with an end that's no later than the next start.
fn pair_up(
  cause: Str,
  starts: [Entry],
  take ends: Deque<Entry>,
  edit problems: List<Problem>,
) -> List<Span> {
  claim problems.is_empty()
    == ((old problems).is_empty() and take_turns(starts, (old ends).items()))
  claim if problems.is_empty() {
    result.size == starts.size and every i in 0..result.size {
      result[i] == Span { from: starts[i].time, to: (old ends).items()[i].time }
    }
  }

  spec all_ends = ends.items()
  spec was_fine = problems.is_empty()
  var spans = List<Span>()
  no_start = "'{cause}' ends here, but wasn't under way"
  for index, start in starts {
    invariant if problems.is_empty() {
      was_fine
        and index <= all_ends.size
        and ends.items() == all_ends[index..]
        and spans.size == index
        and every i in 0..index {
          spans[i] == Span { from: starts[i].time, to: all_ends[i].time }
            and takes_its_turn(starts, all_ends, i)
        }
    }

    spec was_fine_here = problems.is_empty()
    while ends.first() is some(end) and end.time < start.time {
      invariant if was_fine and take_turns(starts, all_ends) { problems.is_empty() }
      invariant if problems.is_empty() { was_fine_here and ends.items() == all_ends[index..] }

      problems.push(problem_at(end, no_start))
      _ = ends.pop_front()
    }

    end_time = ends.first()?.time else {
      problems.push(problem_at(start, "'{cause}' begins here, but never ends"))
      continue
    }

    if starts.get(index + 1) is some(next) and next.time < end_time {
      message = "'{cause}' begins here, and again on line {next.line} without having ended"
      problems.push(problem_at(start, message))
    } else {
      spans.push(Span { from: start.time, to: end_time })
      _ = ends.pop_front()
    }
  }

  for end in ends { problems.push(problem_at(end, no_start)) }
  spans
}
