// The commands that aren't moves.
import icons { Icon }
import ./advisor
import ./new_game { NewGame }
import ./session

pub view Toolbar() {
  var is_setting_up = false

  <div class="toolbar">
    <button disabled={not session.can_undo} on.click={session.undo()}>
      <Icon name={icons.undo_2}/>"Undo"
    </button>
    <button disabled={not session.is_persons_turn} on.click={advisor.ask_for_hint()}>
      <Icon name={icons.telescope}/>"Hint"
    </button>
    <button class.primary={session.game.phase is :over} on.click={@is_setting_up = true}>
      <Icon name={icons.wheat}/>"New game"
    </button>
  </div>
  if @is_setting_up { <NewGame on.close={@is_setting_up = false}/> }
}
