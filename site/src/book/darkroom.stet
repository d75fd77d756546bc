// A clipping's photograph. They're slow to print, so they wait their turn.
import browser
import ../draw/offprint
import ../rules/scrapbook { Clipping }

// A canvas that has left the page by its turn is skipped.
action develop(canvas: HTMLCanvasElement, clipping: Clipping) {
  queue if running

  if canvas.is_connected {
    await offprint.print(canvas, clipping.headline.scene(), clipping.is_hatched)
  }
}

// While it isn't wanted, a blank canvas keeps its place.
pub view Photograph(clipping: Clipping, is_wanted: Bool) {
  if is_wanted {
    <Canvas key={clipping.is_hatched} on.mount={develop(element, clipping)}/>
  } else {
    <Canvas/>
  }
}

view Canvas(...canvas) {<canvas role="img" aria-label="Its photograph" ...></canvas>}
