// The form that sets up a game.
import widgets/dialog
import ../rules/game { Kind }
import ../rules/harvest { Farmer }
import ../rules/record { Player, Record }
import ../rules/sowing { FieldNumber }
import ./session
import ./words

pub view NewGame(on.close) {
  var field: FieldNumber? = FieldNumber.of(1 + Random.below(9999))
  var kind = session.record.kind
  var poppy = session.record.poppy
  var cornflower = session.record.cornflower

  // This doesn't follow the game, so a computer's move can't take the focus from a field.
  var opens_on_cancel = session.is_in_play

  fn start() {
    number = @field else return
    session.start(Record { field: number, kind: @kind, poppy: @poppy, cornflower: @cornflower })
    on.close()
  }

  <dialog.Dialog aria-label="Set up a game" on.close={on.close()}>
    <form on.submit={start()}>
      <h2>"New game"</h2>
      <KindField kind={edit @kind}/>
      <PlayerField farmer={:poppy} order="first" player={edit @poppy}/>
      <PlayerField farmer={:cornflower} order="second" player={edit @cornflower}/>
      <label>
        "Field number"
        <input inputmode="numeric" aria-label="Field number" value={edit @field}/>
        <small>"From 1 to 9999. The same number always gives the same field."</small>
      </label>
      <footer>
        if session.is_in_play {
          <strong class="warning" id="warning">"The game in play will be lost."</strong>
        }
        <button
          type="button"
          autofocus={@opens_on_cancel}
          aria-describedby="warning"
          on.click={on.close()}
        >
          "Cancel"
        </button>
        <button class="primary" disabled={@field is none} aria-describedby="warning">
          "Drop the anchor"
        </button>
      </footer>
    </form>
  </dialog.Dialog>
}

view KindField(edit kind: Kind) {
  <fieldset>
    <legend>"Kind of game"</legend>
    for choice in Kind.all {
      <label>
        <input
          type="radio"
          name="kind"
          value={choice.name}
          checked={@kind == choice}
          on.change={@kind = choice}
        />
        {choice.label}
        <small>{words.explanation(choice)}</small>
      </label>
    }
  </fieldset>
}

view PlayerField(farmer: Farmer, order: Str, edit player: Player) {
  <label class={farmer.name}>
    <span><i class="token"></i>"{farmer.label}, who steers {order}"</span>
    <select name={farmer.name} value={edit @player}>
      for choice in Player.all {
        <option value={choice.name}>
          {choice.label}
          if choice.depth is some(depth) { " (the computer, looking {depth} steps ahead)" }
        </option>
      }
    </select>
  </label>
}
