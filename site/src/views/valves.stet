// A button on the main under each hole, which covers it and shows its share of the supply.
import shading { vec2 }
import ../art/framing
import ../art/ground { main_level }
import ../play
import ../rules/water_main { supply }

pub view Valves() {
  live shares = play.status.holes.map(hole => "{F64(hole.mean_tenths) / 10}")

  for k, hole in play.status.holes key k {
    place = framing.to_window(play.aspect, vec2(hole.x, main_level)) * 100
    <button
      class="plain valve"
      style.left="{place.x}%"
      style.top="{place.y}%"
      aria-label="Cover hole {k + 1}"
      aria-pressed={not hole.is_open}
      data-tip={if hole.is_open { "Cover this hole" } else { "Open this hole" }}
      data-tip-keys="{k + 1}"
      on.click={play.make(:toggle(k))}
    >
      {@shares.get(k) else ""}
    </button>
  }

  below = framing.to_window(play.aspect, vec2(0, main_level)).y * 100

  <p class="sum" style.top="{below}%">"{@shares.join(" + ")} = {supply} drops a tick"</p>
}
