// When the first half of a double click or tap closes the scrapbook, the second would land on
// whatever lay under it. Stet would keep it from a button, but not from the table. So that press is
// stopped here, before anything hears it.
import browser
import ./book/cover

const longest_pause = 500ms
const same_spot_pixels = 20.0

type Press = ordinary | in_book | repeated

data Click { x: F64, y: F64, time: MonotonicTime }

var press = Press.ordinary

// Once the book is closed, this is the click that closed it, if one did.
var last_in_book: Click? = none

pub fn listen() {
  document.on_pointerdown(event => begin(event), capture: true)
  document.on_mousedown(event => stop_if_repeated(event), capture: true)
  document.on_pointerup(event => lift(event), capture: true)
  document.on_click(event => finish(event), capture: true)
  document.on_keydown(_ => hear_key(), capture: true)
}

fn Click.new(event: MouseEvent) -> Click {
  Click { x: event.client_x, y: event.client_y, time: Clock.monotonic() }
}

fn Click.repeats(self, first: Click) -> Bool {
  @time - first.time <= longest_pause and (@x - first.x).hypot(@y - first.y) <= same_spot_pixels
}

fn begin(event: MouseEvent) {
  @press = if cover.is_open {
    :in_book
  } else if @last_in_book is some(first) and Click(event).repeats(first) {
    :repeated
  } else {
    :ordinary
  }

  stop_if_repeated(event)
}

fn lift(event: MouseEvent) {
  if @press is :in_book { @last_in_book = Click(event) }
  stop_if_repeated(event)
}

fn finish(event: MouseEvent) {
  stop_if_repeated(event)
  @press = :ordinary
}

// A key can click a button, or close the book.
fn hear_key() {
  @press = :ordinary
  if cover.is_open { @last_in_book = none }
}

fn stop_if_repeated(event: MouseEvent) {
  if @press is :repeated {
    event.stop_propagation()
    event.prevent_default()
  }
}
