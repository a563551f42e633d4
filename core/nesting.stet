// What a search is told about a kind that can directly hold its own kind, as a section can.
//
// The estimates forget which wrappers are open. So they'd open a section inside the last for each
// pasted heading, and only pay to close one. That's half the true cost, and a search would try
// every way to nest the sections before it believed that none is so cheap.

import ./costs { ends_per_wrapper }
import ./outlines { Outline }
import ./schemas { Rank }

pub type EndCount = Int where 0 <= it <= ends_per_wrapper

pub data Nesting {
  // How many of such a wrapper's two ends are paid for where it opens. The rest are paid for where
  // it closes, so this never changes what a plan costs.
  ends_at_opening: EndCount,
  // Whether a wrapper of this kind that's directly inside another could always follow it instead.
  // That adds nothing, so there's always a best plan that has none.
  is_needless: Bool,
}

// The states from which an outline can take a child of some kind, and those that it then gets to.
type Crossings { sources: Set<Size> = Set(), targets: Set<Size> = Set() }

fn Crossings.of<K: Key + Copy + Owned>(outline: Outline<K>, kind: Rank) -> Crossings {
  var found = Crossings {}
  for state in 0..outline.size() {
    for move in outline.moves(state) {
      if move.kind != kind { continue }
      found.sources.add(state)
      found.targets.add(move.target)
    }
  }

  found
}

// Returns none unless the estimates would gain by skipping one of this kind's ends.
pub fn Nesting.of<K: Key + Copy + Owned>(kind: Rank, outlines: [Outline<K>]) -> Nesting? {
  own = outlines[kind]
  crossings = Crossings.of(own, kind)

  // The children have to end in a certain way, but not to start in one.
  if crossings.sources.has(0) and not crossings.targets.any(state => own.may_end(state)) {
    return Nesting { ends_at_opening: 0, is_needless: false }
  }

  // A new wrapper could take nothing that the one around it couldn't.
  if crossings.sources.all(state => own.covers(state, 0)) { return none }
  Nesting {
    ends_at_opening: ends_per_wrapper,
    is_needless: can_hand_on(own, crossings) and outlines.all(other => takes_more(other, kind)),
  }
}

// Whether a node could end before any child of its own kind, and that child take the rest.
fn can_hand_on<K: Key + Copy + Owned>(own: Outline<K>, crossings: Crossings) -> Bool {
  for state in 0..own.size() {
    if own.may_end(state) {
      if not crossings.targets.all(target => own.covers(state, target)) { return false }
    } else if crossings.sources.has(state) {
      return false
    }
  }

  true
}

// Whether any child of this kind could be followed by another, at no cost to what comes after.
fn takes_more<K: Key + Copy + Owned>(outline: Outline<K>, kind: Rank) -> Bool {
  Crossings.of(outline, kind).targets.all(
    state => outline.is_exact
      and outline.moves(state).any(move => move.kind == kind and outline.covers(move.target, state))
  )
}
