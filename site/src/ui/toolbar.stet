// The commands that aren't moves.
import icons { Icon }
import ./commands
import ./help { Help }
import ./new_game { NewGame }
import ./session

pub view Toolbar() {
  <div class="toolbar">
    <button disabled={not session.can_undo} on.click={commands.run(:undo)}>
      <Icon name={icons.undo_2}/>"Undo"
    </button>
    <button disabled={not session.is_persons_turn} on.click={commands.run(:hint)}>
      <Icon name={icons.telescope}/>"Hint"
    </button>
    <button on.click={commands.run(:open(:rules))}><Icon name={icons.book_open}/>"Rules"</button>
    <button class.primary={session.is_finished} on.click={commands.run(:open(:new_game))}>
      <Icon name={icons.wheat}/>"New game"
    </button>
  </div>
  if commands.open_dialog is some(:rules) { <Help on.close={commands.close_dialog()}/> }
  if commands.open_dialog is some(:new_game) { <NewGame on.close={commands.close_dialog()}/> }
}
