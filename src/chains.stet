// Picks the best setup, of those that accepted changes lead to.
//
// A chain is some accepted changes, from the starting setup on, each tested on top of the one
// before. If a late mark gets a change accepted, the ones that were compared after it share its
// baseline, and the chains branch there. One of those may be a later line for the same change, and
// if that's rejected, no chain goes through the earlier one.
import ./findings { Change }
import ./setup { Setup }

// `links` are positions in the day's changes, and `setup` is where they lead.
pub data Chain { links: List<Size> = [], setup: Setup, gain_ms: Int = 0 }

// Returns the chain that gains the most. On a tie, it's the one whose last change comes latest.
pub fn best(start: Setup, changes: [Change]) -> Chain {
  claim is_chain(result, start, changes)
  claim gains_most(result, start, changes)
  claim wins_ties(result, start, changes)

  var best = Chain { setup: start }
  var best_to = Map.of_pairs([(copy start, copy best)])
  for at, change in changes {
    invariant every setup, chain in best_to {
      chain.setup == setup
        and is_chain(chain, start, changes)
        and every link in chain.links { link < at }
    }

    invariant every links: [Size] {
      if are_linked(links, start, changes) and every link in links { link < at } {
        gain(links, changes) <= best.gain_ms
          and (gain(links, changes) < best.gain_ms or ends_no_later(links, best.links))
          and best_to.get(end(links, start, changes)) is some(chain)
          and gain(links, changes) <= chain.gain_ms
      }
    }

    if not can_keep(changes, at) { continue }
    base = best_to.get(change.baseline) else continue
    chain = Chain {
      links: base.links + [at],
      setup: change.tried,
      gain_ms: base.gain_ms + change.worth.gain_ms,
    }

    if chain.gain_ms >= best.gain_ms { best = chain }
    if best_to.get(chain.setup) is some(other) and other.gain_ms > chain.gain_ms { continue }
    best_to[change.tried] = chain
  }

  best
}

fn can_keep(changes: [Change], at: Size) -> Bool {
  change = changes[at]
  change.worth.verdict is :accepted and not changes[at + 1..].any(later => {
    later.worth.verdict is :rejected and later.is_of(change.baseline, change.tried)
  })
}

// ## What the claims mean

pub spec fn is_chain(chain: Chain, start: Setup, changes: [Change]) -> Bool {
  Chain { links, setup, gain_ms } = chain
  are_linked(links, start, changes)
    and setup == end(links, start, changes)
    and gain_ms == gain(links, changes)
}

pub spec fn gains_most(chain: Chain, start: Setup, changes: [Change]) -> Bool {
  every links: [Size] {
    if are_linked(links, start, changes) { gain(links, changes) <= chain.gain_ms }
  }
}

// No chain that gains as much has a later last change.
pub spec fn wins_ties(chain: Chain, start: Setup, changes: [Change]) -> Bool {
  every links: [Size] {
    if are_linked(links, start, changes) and gain(links, changes) == chain.gain_ms {
      ends_no_later(links, chain.links)
    }
  }
}

spec fn ends_no_later(links: [Size], others: [Size]) -> Bool {
  last = links.last() else return true
  others.last() is some(other) and last <= other
}

// Each is an accepted change that still stands, tested after the one before it and on top of it.
spec fn are_linked(links: [Size], start: Setup, changes: [Change]) -> Bool {
  last = links.last() else return true
  earlier = links[..links.size - 1]
  are_linked(earlier, start, changes)
    and (every link in earlier { link < last })
    and changes.get(last) is some(change)
    and change.worth.verdict is :accepted
    and not is_rejected_later(last, changes)
    and change.baseline == end(earlier, start, changes)
}

spec fn is_rejected_later(at: Size, changes: [Change]) -> Bool {
  any later in at + 1..changes.size {
    changes[later].baseline == changes[at].baseline
      and changes[later].tried == changes[at].tried
      and changes[later].worth.verdict is :rejected
  }
}

spec fn end(links: [Size], start: Setup, changes: [Change]) -> Setup {
  if links.last() is some(last) and last < changes.size { changes[last].tried } else { start }
}

spec fn gain(links: [Size], changes: [Change]) -> Int {
  links.sum(link => changes.get(link)?.worth.gain_ms else 0)
}
