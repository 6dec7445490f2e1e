// The rules in brief, which fill the panel until there's a ledger, and in full.
import icons { Icon }
import widgets/dialog
import widgets/shortcuts
import ../rules/harvest { opening_price }
import ./commands

pub view Primer() {
  <ol class="primer">
    <li>
      <Icon name={icons.anchor}/>
      <span>
        <b>"Take turns to steer. "</b>
        "The anchor plows a furrow, which can't retrace or cross itself."
      </span>
    </li>
    <li>
      <Icon name={icons.scissors}/>
      <span>
        <b>"One cuts, the other chooses. "</b>
        "When your step cuts the parcel in two, your rival picks the half that stays in play."
      </span>
    </li>
    <li>
      <Icon name={icons.wheat}/>
      <span>
        <b>"The other half is harvested. "</b>
        "You're each paid for your own sheaves in it, and the cutter is paid double."
      </span>
    </li>
    <li>
      <Icon name={icons.coins}/>
      <span>
        <b>"Most coins wins. "</b>"The price drops with each sale, so get your sheaves in early."
      </span>
    </li>
  </ol>
}

pub view Help(on.close) {
  <dialog.Dialog class="help" aria-label="How to play" on.close={on.close()}>
    <h2 tabindex="-1" autofocus>"How to play"</h2>
    <Primer/>
    <h3>"The small print"</h3>
    <ul>
      <li>
        "A step goes to any of the eight nearest posts, through the parcel that's in play. Scissors mark a step that would complete a cut."
      </li>
      <li>"Whoever chooses a half also takes the next step."</li>
      <li>
        "The price opens at {opening_price} coins a sheaf, and drops by one after each harvest that has a sheaf in it, though never below 1."
      </li>
      <li>
        "The game ends when the half that's kept has no sheaves, or no step for the anchor. It's then harvested too, and pays nobody double."
      </li>
    </ul>
    <h3>"Keys"</h3>
    <shortcuts.Sheet commands={commands.listed}/>
    <p class="muted">"The arrow keys steer too."</p>
    <footer><button class="primary" on.click={on.close()}>"Back to the field"</button></footer>
  </dialog.Dialog>
}
