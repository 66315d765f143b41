// The controls on the main under each hole. The round one covers the hole, and shows its share of
// the supply inside a ring that shows its valve's setting. The other two turn the valve.
import icons { Icon }
import shading { vec2 }
import ../art/framing
import ../art/ground { main_level }
import ../game/session { Hole }
import ../play
import ../rules/water_main { Setting, shut, supply }
import ./tap_button { TapButton }

pub view Valves() {
  live holes = play.status.holes
  live places = @holes.map(hole => framing.to_window(play.aspect, vec2(hole.x, main_level)) * 100)

  // Each hole's controls keep within this width, so that they never meet their neighbors'.
  live room = List.filled_by(@places.size - 1, k => @places[k + 1].x - @places[k].x).min() else 100

  <div class="valves" style.--main-level="{@places[0].y}%">
    for k, hole in @holes key k {
      <div class="hole" style.left="{@places.get(k)?.x else 0}%" style.width="{@room}%">
        <Controls number={k} hole={hole}/>
      </div>
    }
    <p class="sum">"{@holes.map(share_of).join(" + ")} = {supply} drops a tick"</p>
  </div>
}

// The buttons stay enabled at a valve's ends, since even that turn takes over from the plumber.
view Controls(number: Size, hole: Hole) {
  <TapButton
    class="plain turn less"
    aria-label="Narrow hole {number + 1}"
    aria-describedby="setting-{number}"
    on.tap={play.make(:turn(number, -1))}
  >
    <Icon name={icons.minus}/>
  </TapButton>
  <TapButton
    class="plain valve"
    class.shut={hole.setting == shut}
    style.--quarters="{hole.setting}"
    aria-label="Cover hole {number + 1}"
    aria-describedby="setting-{number}"
    aria-pressed={hole.has_lid}
    data-tip={if hole.has_lid { "Open this hole" } else { "Cover this hole" }}
    data-tip-keys="{number + 1}"
    on.tap={play.make(:toggle(number))}
  >
    {share_of(hole)}
  </TapButton>
  <TapButton
    class="plain turn more"
    aria-label="Widen hole {number + 1}"
    aria-describedby="setting-{number}"
    on.tap={play.make(:turn(number, 1))}
  >
    <Icon name={icons.plus}/>
  </TapButton>
  <span id="setting-{number}" class="sr-only" aria-live="polite" aria-atomic="true">
    "Valve {number + 1} is {in_words(hole.setting)}"
  </span>
}

fn share_of(hole: Hole) -> Text { "{F64(hole.mean_tenths) / 10}" }

table in_words(setting: Setting) -> Str {
  0    => "shut"
  1    => "a quarter open"
  2    => "half open"
  3    => "three quarters open"
  else => "fully open"
}
