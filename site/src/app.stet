// The page: a canvas that's drawn on every frame.
import browser
import gpu
import graphics
import shading { vec2 }
import ./fair/fair { Fair }
import ./fair/layouts { Layout }
import ./scene/scene
import ./viewport { Viewport }

var screen: HTMLCanvasElement? = none
var has_gpu: Bool? = none

// A browser may take its GPU away, as after a long sleep, and then have none for a while.
task find_gpu {
  loop {
    @has_gpu = await gpu.start()
    if @has_gpu == true {
      await gpu.lost()
      @has_gpu = none
    }

    await sleep(2s)
  }
}

task play {
  run while @has_gpu == true and @screen is some(canvas)

  running = Fair(Layout.carousels.plan())
  loop {
    _ = await Window.next_frame()
    graphics.resize_to_display(canvas)
    size = vec2(F32(canvas.client_width), F32(canvas.client_height))
    scene.draw(canvas, running, Viewport(size, running.plan).camera())
  }
}

view Page() {
  <main class="dark">
    <canvas
      role="img"
      aria-label="A fairground at night, where riders race along tracks to brass rings."
      on.mount={@screen = element}
    ></canvas>
    if @has_gpu == false {
      <p class="alert no-gpu">"This page needs a browser that has WebGPU."</p>
    }
  </main>
}
