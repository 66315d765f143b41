// The page's state, and the loop that steps the world 60 times a second and draws it.
import browser
import gpu
import graphics
import storage
import ./art/scene
import ./game/hands { Move }
import ./game/records { Records }
import ./game/session { Order, Session, Status }
import ./game/streets
import ./physics/units { ticks_per_second }
import ./sound

const most_pixels = 2_600_000

// A hidden tab gets no frames, so the time that one frame can make up for is limited.
const most_ticks_a_frame = 4.25

pub var has_gpu: Bool? = none
pub var status = Session(0).status()

// The window's width over its height.
pub var aspect: F32 = 1.6

// What the player has asked for since the last frame.
var orders: List<Order> = []

live saved = storage.slot("records", Records {})

pub fn best_time(street: Size) -> Int? { @saved.value.best_seconds.get(streets.all[street].name) }

pub fn give(order: Order) { @orders.push(order) }

pub fn make(move: Move) { give(:move(move)) }

// A browser may take its GPU away, as after a long sleep, and then have none for a while.
task find_gpu {
  loop {
    @has_gpu = await gpu.start()
    if @has_gpu == true {
      await gpu.lost()
      @has_gpu = none
    }

    await sleep(2s)
  }
}

// The world keeps nothing on the GPU, so it only pauses while that's away.
pub fn run(canvas: HTMLCanvasElement) {
  var session = Session(0)
  var last_frame = await Window.next_frame(), ticks_due = 0.25
  loop {
    now = await Window.next_frame()
    ticks_due = min(ticks_due + (now - last_frame) / 1000 * ticks_per_second, most_ticks_a_frame)
    last_frame = now
    for order in replace(edit @orders, []) { session.obey(order) }
    if @has_gpu != true { continue }

    while ticks_due >= 1 {
      session.step()
      ticks_due -= 1
    }

    show(canvas, session)
  }
}

fn show(canvas: HTMLCanvasElement, session: Session) {
  graphics.resize_to_display(canvas, most_pixels)
  @aspect = F32(max(canvas.width, 1)) / F32(max(canvas.height, 1))
  report(session.status())
  scene.draw(canvas, session)
}

fn report(latest: Status) {
  if latest == @status { return }
  if latest.is_finished and not @status.is_finished and not latest.was_helped {
    @saved.change(it => it.note(streets.all[latest.street].name, latest.seconds))
  }

  sound.follow(@status, latest)
  @status = latest
}
