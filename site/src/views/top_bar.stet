// The street's name, its toys and its hint, and the buttons beside them.
import icons { Icon }
import widgets/menus
import ../game/records { clock_face }
import ../game/streets
import ../physics/kinds { Kind }
import ../play
import ../sound

pub view TopBar(on.help, on.key: KeyEvent) {
  <header class="top-bar">
    <div class="panel group">
      <h1><Icon name={icons.droplets}/><span>"Held Up by Water"</span></h1>
      <StreetMenu on.key={on.key(value)}/>
      <span class="clock" role="timer">{clock_face(play.status.seconds)}</span>
    </div>
    <ul class="parcels" aria-label="Deliveries" aria-live="polite">
      for k, parcel in play.status.parcels key k {
        <li class="parcel-{parcel.stage.name}">"{parcel.kind.label} {parcel.stage.label}"</li>
      }
    </ul>
    <Tools on.help={on.help()}/>
    <p class="hint">
      if play.status.is_watching {
        <span>"The plumber is at work. Touch a jet to take over."</span>
      } else {
        <span>{streets.all[play.status.street].hint}</span>
      }
    </p>
    <p class="turn-phone">
      <Icon name={icons.rotate_cw}/>"Turn your phone sideways for a bigger street."
    </p>
    if streets.all[play.status.street].is_playground() { <ToyBox/> }
    if play.status.is_finished { <Finished/> }
  </header>
}

view Tools(on.help) {
  <div class="panel group tools">
    <button
      class="ghost"
      aria-pressed={play.status.is_watching}
      data-tip="Let the plumber play"
      on.click={play.give(:toggle_plumber)}
    >
      <Icon name={icons.wrench}/>"Watch"
    </button>
    <button
      class="ghost icon"
      aria-label="Sound"
      aria-pressed={sound.is_on}
      data-tip="Turn the sound on or off"
      on.click={await sound.toggle(play.status)}
    >
      <Icon name={if sound.is_on { icons.volume_2 } else { icons.volume_x }}/>
    </button>
    <button
      class="ghost icon"
      aria-label="Start again"
      data-tip="Start again"
      on.click={play.give(:restart)}
    >
      <Icon name={icons.rotate_ccw}/>
    </button>
    <button class="ghost icon" aria-label="How to play" data-tip="How to play" on.click={on.help()}>
      <Icon name={icons.info}/>
    </button>
  </div>
}

// The focus goes back to the street, so that a second Enter doesn't open the menu again.
fn go_to(street: Size) {
  play.give(:open(street))
  Window.focus("street")
}

// Closing the menu gives the focus back to its button, which opens it again at a digit, a letter or
// an arrow, and keeps that key from the page. Its handler runs before ours, so we can only undo
// that before it's drawn, and send the key on by `on.key`.
view StreetMenu(on.key: KeyEvent) {
  fn hear_while_closed(key: KeyEvent) {
    if key.key is "Enter" | " " | "ArrowDown" { return }
    menus.close_menu()

    // The button does let some keys through, and the page mustn't hear those twice.
    key.stop_propagation()
    on.key(key)
  }

  <menus.Select aria-label="Street" on.keydown={hear_while_closed(event)}>
    view label() {
      "{play.status.street + 1}. {streets.all[play.status.street].name}"
    }
    for k, street in streets.all key k {
      <menus.Option selected={k == play.status.street} on.click={go_to(k)}>
        "{k + 1}. {street.name}"
        if play.best_time(k) is some(seconds) {
          <small class="muted">" best {clock_face(seconds)}"</small>
        }
      </menus.Option>
    }
  </menus.Select>
}

// This isn't a dialog, so that the player can go on playing with the water.
view Finished() {
  <section class="panel finished" role="status">
    <h2>"All delivered!"</h2>
    <p>
      if play.status.was_helped {
        "The plumber helped, so this time isn't a record."
      } else {
        best = play.best_time(play.status.street) else play.status.seconds
        "That took {clock_face(play.status.seconds)}, and your best is {clock_face(best)}."
      }
    </p>
    <button class="primary" on.click={go_to((play.status.street + 1) % streets.all.size)}>
      "Next street"
    </button>
  </section>
}

view ToyBox() {
  <div class="toy-box" role="group" aria-label="Drop in a toy">
    for kind in Kind.all {
      <button class="panel small" on.click={play.give(:drop_in(kind))}>
        <Icon name={icons.plus}/>{kind.label}
      </button>
    }
  </div>
}
