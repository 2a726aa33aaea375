// Picks the best setup, of those that accepted changes lead to.
//
// A chain is some accepted changes, from the starting setup on, each tested on top of the one
// before. If a late mark gets a change accepted, the ones that were compared after it share its
// baseline, and the chains branch there. One of those may be a later line for the same change, and
// if that's rejected, no chain goes through the earlier one.
import ./lines { Line }
import ./setup { Setup }

// `links` are positions in the day's lines, and `setup` is where they lead.
pub data Chain { links: List<Size> = [], setup: Setup, gain_ms: Int = 0 }

// Returns the chain that gains the most. On a tie, it's the one whose last change comes latest.
pub fn best(start: Setup, lines: [Line]) -> Chain {
  claim is_chain(result, start, lines)
  claim gains_most(result, start, lines)
  claim wins_ties(result, start, lines)

  var best = Chain { setup: start }
  var best_to = Map.of_pairs([(copy start, copy best)])
  for at, line in lines {
    invariant every setup, chain in best_to {
      chain.setup == setup
        and is_chain(chain, start, lines)
        and every link in chain.links { link < at }
    }

    invariant every links: [Size] {
      if are_linked(links, start, lines) and every link in links { link < at } {
        gain(links, lines) <= best.gain_ms
          and (gain(links, lines) < best.gain_ms or ends_no_later(links, best.links))
          and best_to.get(end(links, start, lines)) is some(chain)
          and gain(links, lines) <= chain.gain_ms
      }
    }

    if not can_keep(lines, at) { continue }
    base = best_to.get(line.baseline) else continue
    chain = Chain {
      links: base.links + [at],
      setup: line.tried,
      gain_ms: base.gain_ms + line.worth.gain_ms,
    }

    if chain.gain_ms >= best.gain_ms { best = chain }
    if best_to.get(chain.setup) is some(other) and other.gain_ms > chain.gain_ms { continue }
    best_to[line.tried] = chain
  }

  best
}

fn can_keep(lines: [Line], at: Size) -> Bool {
  line = lines[at]
  line.worth.verdict is :accepted and not lines[at + 1..].any(later => {
    later.worth.verdict is :rejected and later.is_of(line.baseline, line.tried)
  })
}

// ## What the claims mean

pub spec fn is_chain(chain: Chain, start: Setup, lines: [Line]) -> Bool {
  Chain { links, setup, gain_ms } = chain
  are_linked(links, start, lines)
    and setup == end(links, start, lines)
    and gain_ms == gain(links, lines)
}

pub spec fn gains_most(chain: Chain, start: Setup, lines: [Line]) -> Bool {
  every links: [Size] {
    if are_linked(links, start, lines) { gain(links, lines) <= chain.gain_ms }
  }
}

// No chain that gains as much has a later last change.
pub spec fn wins_ties(chain: Chain, start: Setup, lines: [Line]) -> Bool {
  every links: [Size] {
    if are_linked(links, start, lines) and gain(links, lines) == chain.gain_ms {
      ends_no_later(links, chain.links)
    }
  }
}

spec fn ends_no_later(links: [Size], others: [Size]) -> Bool {
  last = links.last() else return true
  others.last() is some(other) and last <= other
}

// Each is an accepted change that still stands, tested after the one before it and on top of it.
spec fn are_linked(links: [Size], start: Setup, lines: [Line]) -> Bool {
  last = links.last() else return true
  earlier = links[..links.size - 1]
  are_linked(earlier, start, lines)
    and (every link in earlier { link < last })
    and lines.get(last) is some(line)
    and line.worth.verdict is :accepted
    and not is_rejected_later(last, lines)
    and line.baseline == end(earlier, start, lines)
}

spec fn is_rejected_later(at: Size, lines: [Line]) -> Bool {
  any later in at + 1..lines.size {
    lines[later].baseline == lines[at].baseline
      and lines[later].tried == lines[at].tried
      and lines[later].worth.verdict is :rejected
  }
}

spec fn end(links: [Size], start: Setup, lines: [Line]) -> Setup {
  if links.last() is some(last) and last < lines.size { lines[last].tried } else { start }
}

spec fn gain(links: [Size], lines: [Line]) -> Int {
  links.sum(link => lines.get(link)?.worth.gain_ms else 0)
}
