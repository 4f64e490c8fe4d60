// The page: a canvas that's drawn on every frame, under a heading and a toolbar.
import browser
import gpu
import graphics
import router
import shading { vec2 }
import widgets/dialog
import widgets/toasts
import ./controls { Toolbar }
import ./keeping/menu { FairgroundMenu }
import ./keeping/saving { SaveButton }
import ./keeping/sending { BrowserCopier, Copier, CopyLinkButton }
import ./keeping/shelf
import ./scene/scene
import ./session { Session }

with Copier = BrowserCopier {}

// A named fairground changes only if it's saved over or deleted, and the visitor has said yes.
claim never uses Storage.set except [shelf.keep_last, shelf.save, shelf.delete]
claim before shelf.delete(name) { saving.may_delete(name) returned true }

claim before shelf.save(name, _, is_replacing) {
  not is_replacing or saving.may_replace(name) returned true
}

var visit = Session()
var screen: HTMLCanvasElement? = none
var has_gpu: Bool? = none

// It opens even if a link is about to replace it, so that Undo can bring it back.
task open_last_drawing { menu.open_last(edit @visit) }

task follow_links {
  restart on router.url

  sending.open_link(edit @visit)
}

// This is for the Undo button. A frozen tab misses what others do, so it also asks the device after
// each link and each choice.
task follow_last_drawing {
  restart on shelf.last, router.url, menu.times_chosen

  @visit.hear_of_last(shelf.fetch_newest())
}

task keep_changes {
  restart on @visit.history.last_change?.number

  change = @visit.history.last_change else return
  if shelf.keep_last(change.drawing) { sending.forget_link() } else { warn_unkept() }
}

// Every stroke may fail in the same way, and one notice at a time is enough.
action warn_unkept() {
  skip if running

  toasts.show("This device couldn't keep your last drawing.", kind: :error, duration: 10s)
  await sleep(10s)
}

fn choose(entry: Str) {
  menu.choose(edit @visit, entry)
  if @visit.history.origin != :link { sending.forget_link() }
}

// A browser may take its GPU away, as after a long sleep, and then have none for a while.
task find_gpu {
  loop {
    @has_gpu = await gpu.start()
    if @has_gpu == true {
      await gpu.lost()
      @has_gpu = none
    }

    await sleep(2s)
  }
}

task play {
  run while @has_gpu == true and @screen is some(canvas)

  var last_frame = await Window.next_frame()
  loop {
    now = await Window.next_frame()
    graphics.resize_to_display(canvas)
    size = vec2(F32(max(canvas.client_width, 1)), F32(max(canvas.client_height, 1)))
    toolbar = controls.measure_toolbar(size.y)
    if @visit.has_begun() { @visit.fit_to(size, toolbar) } else { @visit.begin(size, toolbar) }

    // A hidden tab gets no frames, so the gap is limited.
    seconds = min(now - last_frame, 100) / 1000
    last_frame = now
    @visit.advance(F32(seconds * controls.beats_a_second), controls.bustle)
    scene.draw(canvas, @visit.playing, @visit.outlook.camera())
  }
}

view Page() {
  <main class="dark">
    <canvas
      role="img"
      aria-label="A fairground at night, where riders race along tracks to brass rings."
      on.mount={@screen = element}
      on.pointerdown={@visit.press(event, controls.tool)}
      on.pointermove={@visit.move(event)}
      on.pointerup={@visit.lift(event, shelf.fetch_newest())}
      on.pointercancel={@visit.cancel(event)}
      on.wheel.prevent={@visit.zoom(event)}
      on.contextmenu={event.prevent_default()}
    ></canvas>
    <Marquee/>
    <Toolbar can_undo={@visit.history.can_undo()} on.undo={@visit.take_back(shelf.fetch_newest())}>
      <FairgroundMenu
        origin={@visit.history.origin}
        drawing={@visit.history.drawing}
        on.choose={choose(value)}
      />
      <SaveButton drawing={@visit.history.drawing}/>
      <CopyLinkButton drawing={@visit.history.drawing}/>
    </Toolbar>
    <dialog.ConfirmDialog/>
    <toasts.ToastList/>
    if @has_gpu == false {
      <p class="alert no-gpu">"This page needs a browser that has WebGPU."</p>
    }
  </main>
}

view Marquee() {
  live riding = @visit.playing.fair.traffic.riders.size
  live deflected = @visit.playing.legs.count(leg => leg.outcome == :deflected)
  live won = @visit.playing.fair.traffic.won

  <header class="marquee">
    <hgroup>
      <h1>"Nobody Gets to Stop"</h1>
      <p>"The oldest rider chooses first. Whoever loses an exit blushes, and takes another."</p>
    </hgroup>
    <dl>
      <div><dt>"Riding"</dt><dd>{@riding.with_commas()}</dd></div>
      <div class="flung"><dt>"Deflected"</dt><dd>{@deflected.with_commas()}</dd></div>
      <div><dt>"Rings won"</dt><dd>{@won.with_commas()}</dd></div>
    </dl>
  </header>
}
