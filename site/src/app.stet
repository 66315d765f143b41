// The page: the picture, and the controls that lie over it.
import browser
import shading { Vec2, vec2 }
import widgets/shortcuts
import widgets/tooltips
import ./art/framing
import ./game/records { Records }
import ./game/session { Session }
import ./game/streets
import ./play
import ./views/help { Help }
import ./views/keys
import ./views/top_bar { TopBar }
import ./views/valves { Valves }

// A time is saved only for the street that's been finished, and only if the plumber had no turn.
claim before Records.note(_, name, seconds) {
  any Session.status returned run {
    run.is_finished
      and not run.was_helped
      and seconds == run.seconds
      and streets.all.get(run.street) is some(street)
      and name == street.name
  }
}

// Nothing else on the page saves anything.
claim never uses Storage.set except [play.report]

fn place_of(event: PointerEvent) -> Vec2 {
  size = vec2(F32(max(event.width, 1)), F32(max(event.height, 1)))
  framing.to_world(size.x / size.y, vec2(F32(event.x), F32(event.y)) / size)
}

view Page() {
  var shows_help = false
  var listener = shortcuts.Listener()
  live commands = keys.commands(play.status.holes.size)

  // Holding a key down goes on leaning a jet, but does anything else only once.
  fn hear(key: KeyEvent) {
    order = @listener.press(key, @commands) else return
    if not key.repeat or order is :move(:lean(_)) { play.give(order) }
  }

  <main class="light" on.keydown={hear(event)}>
    <canvas
      id="street"
      tabindex="-1"
      role="img"
      aria-label="A toy street, where jets from a burst water main hold toys in the air."
      on.mount={await play.run(element)}
      on.pointerdown={if event.button == 0 { play.make(:press(event.id, place_of(event))) }}
      on.pointermove={play.make(:point(event.id, place_of(event)))}
      on.pointerup={play.make(:release(event.id))}
      on.pointercancel={play.make(:cancel(event.id))}
    ></canvas>
    if play.has_gpu == false {
      <p class="panel notice" role="alert">"This page needs a browser with WebGPU."</p>
    } else {
      <TopBar on.help={@shows_help = true} on.key={hear(value)}/>
      <Valves/>
    }
    if @shows_help {
      <Help commands={@commands} on.close={@shows_help = false}/>
    }
    <tooltips.Tooltips/>
  </main>
}
