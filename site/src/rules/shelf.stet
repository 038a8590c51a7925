// The tournaments that were replaced by opening something, which can be opened again.
import json { Json }
import ./tournament { Tournament }

const max_kept = 5

// The newest is first.
pub type Shelf { pub readonly cups: List<Tournament> = [] }
  claim @cups.size <= 5
  // allow(slow-guard): there are at most five.
  claim every j in 0..@cups.size {
    every i in 0..j { @cups[i] != @cups[j] }
  }

pub Shelf is Json

pub fn Shelf.new() -> Shelf { Shelf {} }

// Puts any tournament on, in exchange for any that's `taken`. The oldest goes if there's no room.
pub fn Shelf.put(edit self, replaced: Tournament?, taken: Tournament? = none) {
  claim replaced is none or @cups.first() == replaced
  claim every cup in @cups { replaced == cup or ((old @cups).has(cup) and taken != cup) }

  // No other work is lost, except the fifth when a sixth comes.
  claim every at in 0..old @cups.size {
    cup = (old @cups)[at]
    @cups.has(cup) or taken == cup or (replaced is not none and at == 4 and @cups.size == 5)
  }

  var cups = List<Tournament>()
  if replaced is some(cup) { cups.push(cup) }
  for cup in @cups {
    if cups.size < max_kept and not cups.has(cup) and taken != cup { cups.push(cup) }
  }

  @cups = cups
}
