// How to play.
import widgets/dialog
import widgets/shortcuts { Command }
import ../game/session { Order }

pub view Help(commands: [Command<Order>], on.close) {
  <dialog.Dialog aria-label="How to play" on.close={on.close()}>
    // The focus would otherwise go to the button at the end, and scroll the rules out of sight.
    <h2 tabindex="-1" autofocus>"How to play"</h2>
    <p>"Carry each toy to the roof that shows its picture, on nothing but flying drops."</p>
    <ul>
      <li><b>"Drag a jet"</b>" sideways to lean it. A toy follows, if you don't lean too far."</li>
      <li>
        <b>"Tap a jet"</b>
        " to cover it, and the others get its water. Cover the last jet, and the lids blow off."
      </li>
      <li>
        <b>"Turn a valve"</b>
        " with − and + to share the water unevenly. Its ring shows how many quarters are open, and "
        "its number is that jet's drops. Narrow one, and the others get more."
      </li>
      <li>
        <b>"Shut a valve"</b>
        " by narrowing it past a quarter. It turns gray, and stays shut even if the lids blow off. "
        "The water has to go somewhere, so the last jet can't be shut."
      </li>
      <li>
        <b>"Keep the water off"</b>
        " a toy once it has landed. It only counts when it rests there by itself."
      </li>
    </ul>
    <shortcuts.Sheet commands={commands}/>
    <button class="primary" on.click={on.close()}>"Back to the street"</button>
  </dialog.Dialog>
}
