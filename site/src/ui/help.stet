// The rules in brief, which fill the panel until there's a ledger, and in full.
import icons { Icon }
import widgets/dialog
import widgets/shortcuts
import ../rules/game { Kind }
import ../rules/harvest { opening_price }
import ./commands
import ./words

pub view Primer() {
  <ol class="primer">
    <li>
      <Icon name={icons.anchor}/>
      <span>
        <b>"Take turns to steer. "</b>
        "The anchor plows a furrow, which can't retrace or cross itself."
      </span>
    </li>
    <li>
      <Icon name={icons.scissors}/>
      <span>
        <b>"One cuts, the other chooses. "</b>
        "When your step cuts the parcel in two, your rival picks the half that stays in play."
      </span>
    </li>
    <li>
      <Icon name={icons.wheat}/>
      <span>
        <b>"The other half is harvested. "</b>
        "You're each paid for your own sheaves in it, and the cutter is paid double."
      </span>
    </li>
    <li>
      <Icon name={icons.coins}/>
      <span>
        <b>"Most coins wins. "</b>"The price drops with each sale, so get your sheaves in early."
      </span>
    </li>
  </ol>
}

pub view Help(on.close) {
  <dialog.Dialog class="help" aria-label="How to play" on.close={on.close()}>
    <h2 tabindex="-1" autofocus>"How to play"</h2>
    <Primer/>
    <h3>"The small print"</h3>
    <ul>
      <li>
        "A step goes to any of the eight nearest posts, through the parcel that's in play. Scissors mark a step that would complete a cut."
      </li>
      <li>"Whoever chooses a half also takes the next step."</li>
      <li>
        "The price opens at {opening_price} coins a sheaf, and drops by one after each harvest that has a sheaf in it, though never below 1."
      </li>
      <li>
        "The game ends when the half that's kept has no sheaves, or the anchor has neither a step nor a lift. That half is then harvested too, and pays nobody double."
      </li>
    </ul>
    <h3>"Two kinds of game"</h3>
    <p>
      "The anchor is stuck when the half that's kept has a sheaf, but no step from the anchor's post."
    </p>
    <ul>
      for kind in Kind.all { <li><b>"{kind.label}. "</b>{words.explanation(kind)}</li> }
    </ul>
    <p>
      "To switch this game to the other kind, press the kind's name beside the field's number, or K. Play goes on from the same position. A switch isn't a move, so Undo leaves it alone."
    </p>
    <p>
      "A game with a lift, made or due, can't become Sudden stop, even once it's over. A Sudden stop game that a stuck anchor has ended can't become Full harvest, if a lift would have kept it going. Where a person plays, Undo the choice that brought the first lift or that ending, and the switch works again. Between two computers, start a New game of the other kind."
    </p>
    <h3>"Lifts, in Full harvest"</h3>
    <ul>
      <li>
        "The cutter must lift a stuck anchor, over anything, to one of the eight nearest posts. That post has to be on the hedge or the furrow, with a step from it through the half that's kept. Diamonds mark those posts."
      </li>
      <li>"The chooser then steers from there, and all the furrow dug so far still counts."</li>
      <li>"A lift isn't a step. It digs nothing, cuts nothing, and changes no coins or price."</li>
    </ul>
    <h3>"Keys"</h3>
    <shortcuts.Sheet commands={commands.listed}/>
    <p class="muted">"The arrow keys steer too, and the steering keys also lift."</p>
    <footer><button class="primary" on.click={on.close()}>"Back to the field"</button></footer>
  </dialog.Dialog>
}
