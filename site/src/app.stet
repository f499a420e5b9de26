// The page: it moves the game on and draws it at each frame, and passes the pointer to it.
import browser
import gpu
import graphics
import extra/undo
import extra/zoomable/buttons
import widgets/dialog
import widgets/toasts
import widgets/tooltips
import ./art/scene { Scene }
import ./game
import ./keys
import ./pointer
import ./readouts { Masthead, Signs }
import ./records { Records }
import ./stored_records
import ./toolbar { Toolbar }
import ./travel
import ./viewport
import ./world { World }

// A town is only replaced if none of the player's work is in Undo, in Redo or in its pipes, or if
// they agree.
claim before game.replace_town(_, _) {
  dialog.confirm returned true
    or (undo.History.can_undo returned false
      and undo.History.can_redo returned false
      and World.has_founding_pipes returned true)
}

// A best comes from a verdict, from the browser's storage or from trying a stored one again, and
// from nowhere else.
claim never uses Records.offer except [
  stored_records.enter,
  stored_records.read_all,
  stored_records.read_town,
  stored_records.renew,
]

var screen: HTMLCanvasElement? = none
var has_gpu: Bool? = none
var has_drawn = false

// A browser may take its GPU away, as after a long sleep, and then have none for a while.
task find_gpu {
  loop {
    @has_gpu = await gpu.start()
    if @has_gpu == true {
      await gpu.lost()
      @has_gpu = none
    }

    await sleep(2s)
  }
}

task play {
  run while @has_gpu == true and @screen is some(canvas)

  var scene = Scene(game.world.town)
  var last_frame = await Window.next_frame()
  loop {
    now = await Window.next_frame()
    graphics.resize_to_display(canvas)
    viewport.resize(canvas.width, canvas.height)
    if not replace(edit @has_drawn, true) { travel.settle_first_town() }

    // A hidden tab gets no frames, so the gap is limited.
    game.advance(min(now - last_frame, 250.0) / 1000)
    last_frame = now
    if not scene.is_of(game.world.town) { scene = Scene(game.world.town) }
    scene.draw(canvas, game.world, game.workshop.draft, viewport.camera)
  }
}

view Page() {
  <main class="dark" on.keydown={keys.press(event)} on.pointerdown={pointer.forget_tap()}>
    <Masthead/>
    <div class="stage">
      <canvas
        role="application"
        tabindex="0"
        aria-label="A town in the snow, with a furnace in the middle. Drag to lay pipe, or use Space and the arrow keys."
        on.mount={@screen = element}
        on.pointerdown={pointer.press(event)}
        on.pointermove={pointer.move(event)}
        on.pointerup={pointer.lift(event)}
        on.pointercancel={pointer.cancel(event)}
        on.wheel={pointer.turn_wheel(event)}
        on.contextmenu={event.prevent_default()}
        on.pointerleave={pointer.leave()}
        on.keydown={keys.press_on_canvas(event)}
      ></canvas>
      if @has_gpu == true { <Signs/> }
      <buttons.Buttons
        can_zoom_in={viewport.lens.can_zoom_in()}
        can_zoom_out={viewport.lens.can_zoom_out()}
        on.zoom={viewport.magnify(value)}
      />
      if @has_gpu == false { <p class="missing">"This page needs WebGPU."</p> }
    </div>
    <Toolbar/>
    <dialog.ConfirmDialog/>
    <toasts.ToastList/>
    <tooltips.Tooltips/>
  </main>
}
