// The page: a canvas that's drawn on every frame.
import browser
import gpu
import graphics
import shading { vec2 }
import ./fair/box_office { usual_bustle }
import ./fair/layouts { Layout }
import ./scene/scene
import ./scene/show { Show }
import ./viewport { Viewport }

const beats_a_second = 2.5

var screen: HTMLCanvasElement? = none
var has_gpu: Bool? = none

// A browser may take its GPU away, as after a long sleep, and then have none for a while.
task find_gpu {
  loop {
    @has_gpu = await gpu.start()
    if @has_gpu == true {
      await gpu.lost()
      @has_gpu = none
    }

    await sleep(2s)
  }
}

task play {
  run while @has_gpu == true and @screen is some(canvas)

  var show = Show(Layout.carousels.plan())
  var last_frame = await Window.next_frame()
  loop {
    now = await Window.next_frame()

    // A hidden tab gets no frames, so the gap is limited.
    show.advance(F32(min(now - last_frame, 100) / 1000 * beats_a_second), usual_bustle)
    last_frame = now
    graphics.resize_to_display(canvas)
    size = vec2(F32(canvas.client_width), F32(canvas.client_height))
    scene.draw(canvas, show, Viewport(size, show.fair.plan).camera())
  }
}

view Page() {
  <main class="dark">
    <canvas
      role="img"
      aria-label="A fairground at night, where riders race along tracks to brass rings."
      on.mount={@screen = element}
    ></canvas>
    if @has_gpu == false {
      <p class="alert no-gpu">"This page needs a browser that has WebGPU."</p>
    }
  </main>
}
