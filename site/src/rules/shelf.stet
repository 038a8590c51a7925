// The tournaments that were replaced by opening something, which can be opened again.
import json { Json }
import ./tournament { Tournament }

const max_kept = 5

// The newest is first.
pub type Shelf { pub readonly cups: List<Tournament> = [] }
  claim @cups.size <= 5
  // allow(slow-guard): there are at most five.
  claim every j in 0..@cups.size {
    every i in 0..j { @cups[i] != @cups[j] }
  }

pub Shelf is Json

pub fn Shelf.new() -> Shelf { Shelf {} }

// The oldest goes if there's no room. So in an exchange, take the other off first.
pub fn Shelf.put(edit self, replaced: Tournament) {
  claim @cups.first() == replaced
  claim every cup in @cups { cup == replaced or (old @cups).has(cup) }

  // No other work is lost, except the fifth when a sixth comes.
  claim every at in 0..old @cups.size {
    @cups.has((old @cups)[at]) or (at == 4 and @cups.size == 5)
  }

  var cups: List<Tournament> = [replaced]
  for cup in @cups {
    if cups.size < max_kept and not cups.has(cup) { cups.push(cup) }
  }

  @cups = cups
}

pub fn Shelf.take_off(edit self, taken: Tournament) {
  claim @cups == (old @cups).filter(cup => cup != taken)

  @cups.retain(cup => cup != taken)
}
