// The small drawing inside a card, between its slots and its places. Before there's a result, any
// team could take any place. Afterward, it shows who took which.
import ../desk
import ../focus
import ../rules/plan { StageId }
import ./layout { row_height }

const width = 18

pub view Crossing(id: StageId, size: Int) {
  <svg class="crossing" width={width} height={size * row_height} aria-hidden="true">
    if desk.trial.orders.get(id) is some(order) {
      for place, seat in order key place {
        <path
          class="taken"
          class.lit={focus.lit_wires.has(:place(id, place))}
          d={curve(seat, place)}
        />
      }
    } else {
      <path d={List.filled_by(size * size, at => curve(at / size, at % size)).join("")}/>
    }
  </svg>
}

fn curve(seat: Int, place: Int) -> Text {
  (from, to) = (seat * row_height + row_height / 2, place * row_height + row_height / 2)
  "M1 {from}C{width / 2} {from} {width / 2} {to} {width} {to}"
}
