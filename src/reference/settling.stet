// The reference's way to choose which of the terms that were found get replaced. The command
// doesn't run this.
import ../overlaps { Match, Span, is_decided, touches }

// Returns the matches to replace. `found` has to be in order of rank, and `off_limits` in order of
// start.
pub fn settle(found: [Match], off_limits: [Span]) -> List<Match> {
  require every i in 1..found.size { found[i - 1].span.ranks_with_or_above(found[i].span) }
  require every i in 1..off_limits.size { off_limits[i - 1].start <= off_limits[i].start }

  // Only what was found is replaced, and no byte of it twice.
  claim every winner in result { found.has(winner) }
  claim every i in 1..result.size { result[i - 1].span.end <= result[i].span.start }

  // No byte that's off limits is replaced.
  claim every winner in result { not touches(winner.span, off_limits) }

  // A match is only left out for what's off limits, or for an earlier or longer one that's chosen.
  claim every other in found {
    touches(other.span, off_limits) or is_decided(other.span, result)
  }

  var chosen = List<Match>(), free_from: Size = 0, passed: Size = 0
  for at, candidate in found {
    invariant if at < found.size {
      every i in 0..passed { off_limits[i].end <= found[at].span.start }
    }

    invariant free_from == if chosen.last() is some(last) { last.span.end } else { 0 }
    invariant if at < found.size and chosen.last() is some(last) {
      last.span.ranks_with_or_above(found[at].span)
    }

    invariant every winner in chosen { found.has(winner) and not touches(winner.span, off_limits) }

    // Each match that's been passed was chosen, or left out for a reason.
    invariant every i in 0..at {
      touches(found[i].span, off_limits) or is_decided(found[i].span, chosen)
    }

    span = candidate.span
    while passed < off_limits.size and off_limits[passed].end <= span.start { passed += 1 }

    is_off_limits = passed < off_limits.size and off_limits[passed].start < span.end
    if span.start >= free_from and not is_off_limits {
      chosen.push(candidate)
      free_from = span.end
    }
  }

  chosen
}
