// A press that removes its own card or row brings someone else's button under the pointer. So the
// place is covered for a moment, and the rest of the screen works as usual.
import page

const pause = 1500ms

// Where a button was, in pixels from the window's top left corner.
data Place { key id: Text, left: F64, top: F64, width: F64, height: F64 }

var covered: List<Place> = []

// The pause counts from the end of `work`, since that's when things move, even if it's refused.
pub fn without_second_press<E>(press: PointerEvent, work: fn() fails E) {
  id = page.uuid()
  (left, top) = (press.client_x - press.x, press.client_y - press.y)
  @covered.push(Place { id, left, top, width: press.width, height: press.height })
  _uncovering = on_exit(() => uncover_after_pause(id))
  await work()
}

action uncover_after_pause(id: Text) {
  overlap if running

  await sleep(pause)
  @covered.retain(place => place.id != id)
}

// Draw this once, on the screen that has the buttons.
pub view Covers() {
  for place in @covered {
    <div
      class="cover"
      style.left="{place.left}px"
      style.top="{place.top}px"
      style.width="{place.width}px"
      style.height="{place.height}px"
    ></div>
  }
}
