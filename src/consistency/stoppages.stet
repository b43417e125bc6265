// Makes stoppages of each cause's starts and ends, with the excuse that the terms give it.
part of consistency

// The entries for one cause, in order of time.
type CauseEntries { starts: List<Entry> = [], ends: Deque<Entry> = Deque() }

fn group_by_cause(entries: [Entry]) -> Map<Text, CauseEntries> {
  claim groups(result, entries)

  var by_cause = Map<Text, CauseEntries>()
  for at, entry in entries {
    invariant groups(by_cause, entries[..at])

    match entry.event {
      :began(cause) => by_cause.get_or_insert(cause, CauseEntries {}).starts.push(entry)
      :ended(cause) => by_cause.get_or_insert(cause, CauseEntries {}).ends.push_back(entry)
      :reached(_) | :overtime_began | :overtime_ended | :remark => {}
    }
  }

  by_cause
}

fn find_stoppages(log: SortedLog, terms: Terms, edit problems: List<Problem>) -> List<Stoppage> {
  claim problems.is_empty() == ((old problems).is_empty() and stoppages_agree(log.entries, terms))
  claim if problems.is_empty() { holds_stoppages(result, log.entries, terms) }

  by_cause = group_by_cause(log.by_time)
  var stoppages = List<Stoppage>()
  for cause, logged in by_cause {
    invariant problems.is_empty()
      == ((old problems).is_empty()
        and every done, _ in by_cause { _rest.has(done) or cause_agrees(log.entries, terms, done) })
    invariant if problems.is_empty() {
      every stoppage in stoppages { is_logged(stoppage, log.entries, terms) }
    }

    invariant if problems.is_empty() {
      every done, _ in by_cause {
        _rest.has(done) or leaves_none_out(stoppages, log.entries, terms, done)
      }
    }

    found = stoppages_for(cause, logged, terms, edit problems)
    prove if problems.is_empty() {
      every n, stoppage in found {
        stoppage.cause == cause and is_nth(stoppage, log.entries, terms, n)
      }
    }

    prove if problems.is_empty() { found.size == starts_of(log.entries, cause).size }
    prove if problems.is_empty() {
      every n in 0..found.size {
        found[n].cause == cause and is_nth(found[n], log.entries, terms, n) and found.has(found[n])
      }
    }

    prove if problems.is_empty() { leaves_none_out(found, log.entries, terms, cause) }
    stoppages.append(found)
  }

  stoppages
}

fn stoppages_for(
  cause: Text,
  logged: CauseEntries,
  terms: Terms,
  edit problems: List<Problem>,
) -> List<Stoppage> {
  claim problems.is_empty()
    == ((old problems).is_empty()
      and take_turns(logged.starts, logged.ends.items())
      and terms.causes.excuse_for(cause) is not none)
  claim if problems.is_empty() {
    result.size == logged.starts.size and every n, stoppage in result {
      stoppage.from == logged.starts[n].time
        and stoppage.to == logged.ends.items()[n].time
        and stoppage.cause == cause
        and terms.causes.excuse_for(cause) == stoppage.excuse
    }
  }

  spans = pair_up(cause, logged.starts, copy logged.ends, edit problems)
  excuse = terms.causes.excuse_for(cause) else {
    message =
      "the terms don't list '{cause}' as excused in laytime, excused throughout or not excused"
    problems.push(Problem { line: logged.starts.first()?.line else logged.ends[0].line, message })
    return []
  }

  spans.map(span => Stoppage { from: span.from, to: span.to, cause, excuse })
}
