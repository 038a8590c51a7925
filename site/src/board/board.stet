// The diagram: a column of cards for each round, the final ranking, and the wires between them.
import browser { HTMLElement, ResizeObserver }
import extra/gestures
import extra/zoomable/buttons
import ../commands
import ../panel/fields
import ./camera
import ./cards { CardInHand, RankCard, StageCard }
import ./hand
import ./hint { Hint }
import ./rounds { RankingHeading, RoundHeading }
import ./wires { LooseWire, Wires }

fn watch_size(element: HTMLElement) {
  ResizeObserver(_ => {
    box = element.get_bounding_client_rect()
    camera.set_frame(box.width, box.height)
  }).observe(element)
}

// A mouse leaves a field as it's pressed, but a finger only after it's lifted, which is too late.
fn press(event: PointerEvent) {
  if event.touch or event.pen { fields.finish_typing() }
  hand.press(event)
}

// The board doesn't scroll, so the browser can't show what gets the keyboard's focus. A press
// mustn't move things from under the pointer, and a menu keeps itself in the window.
fn show_focus() {
  focused = document.query_selector(".sheet :focus-visible:not(.floating-panel *)") else return
  board = focused.closest(".board") else panic("the sheet is on the board")
  (box, frame) = (focused.get_bounding_client_rect(), board.get_bounding_client_rect())

  // The hint and the zoom buttons lie over the foot of the board.
  var floor = frame.bottom
  for cover in document.query_selector_all(".board ~ *") {
    over = cover.get_bounding_client_rect()
    if over.height > 0.0 { floor = min(floor, over.top) }
  }

  camera.bring_into_view(box.x - frame.x, box.y - frame.y, box.width, box.height, floor - frame.y)
}

pub view Board() {
  <section class="frame" aria-label="Diagram">
    <div
      class="board"
      role="application"
      aria-label="Board. The arrow keys pan it, and plus and minus zoom."
      tabindex="0"
      on.keydown={camera.press_key(event)}
      on.focusin={show_focus()}
      on.mount={watch_size(element)}
      class.wiring={hand.wire is not none}
      on.pointerdown={press(event)}
      on.pointermove={hand.move(event)}
      on.pointerup={if hand.lift(event) { commands.run(:dismiss) }}
      on.pointercancel={hand.interrupt(event)}
      on.pointerleave={hand.leave()}
      on.wheel.prevent={camera.follow(gestures.wheel(event))}
    >
      <Sheet/>
    </div>
    <Hint/>
    <buttons.Buttons
      can_zoom_in={camera.can_zoom_in}
      can_zoom_out={camera.can_zoom_out}
      on.zoom={camera.press_zoom_button(value)}
    />
  </section>
}

view Sheet() {
  live place = camera.placement

  <div
    class="sheet"
    style.transform="translate({@place.x}px, {@place.y}px) scale({@place.scale})"
    style.width="{camera.layout.width()}px"
    style.height="{camera.layout.height()}px"
  >
    <Wires/>
    for round in 1..=camera.layout.rounds { <RoundHeading round={round}/> }
    for id, card in camera.layout.cards { <StageCard id={id} card={card}/> }
    <RankingHeading/>
    for index in 0..camera.layout.rank_count { <RankCard index={index}/> }
    <LooseWire/>
    <CardInHand/>
  </div>
}
