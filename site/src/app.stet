// The page: it steps the world 60 times a second, and draws it on each frame.
import browser
import gpu
import graphics
import shading { vec2 }
import ./draw/painter { Painter }
import ./world { World }

const tick_ms = 1000.0 / 60.0

var screen: HTMLCanvasElement? = none
var has_gpu: Bool? = none

// A browser may take its GPU away, as after a long sleep, and then have none for a while.
task find_gpu {
  loop {
    @has_gpu = await gpu.start()
    if @has_gpu == true {
      await gpu.lost()
      @has_gpu = none
    }

    await sleep(2s)
  }
}

task play {
  run while @has_gpu == true and @screen is some(canvas)

  var world = World(1, vec2(F32(canvas.client_width), F32(canvas.client_height)))
  var painter = Painter(world.outbreak)
  var last_frame = await Window.next_frame(), unspent = tick_ms / 4.0
  loop {
    now = await Window.next_frame()
    unspent = min(unspent + now - last_frame, 250.0)
    last_frame = now
    while unspent >= tick_ms {
      world.tick()
      unspent -= tick_ms
    }

    graphics.resize_to_display(canvas)
    painter.draw(world, canvas)
  }
}

view Page() {
  <main>
    <canvas
      role="img"
      aria-label="A table spread with newspapers."
      on.mount={@screen = element}
    ></canvas>
    if @has_gpu == false { <p>"This page needs WebGPU."</p> }
  </main>
}
