// The commands that aren't moves.
import icons { Icon }
import ./new_game { NewGame }
import ./session

pub view Toolbar() {
  var is_setting_up = false

  <div class="toolbar">
    <button class.primary={session.game.phase is :over} on.click={@is_setting_up = true}>
      <Icon name={icons.wheat}/>"New game"
    </button>
  </div>
  if @is_setting_up { <NewGame on.close={@is_setting_up = false}/> }
}
