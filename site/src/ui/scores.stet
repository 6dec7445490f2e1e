// Each farmer's takings, with the price of wheat between them.
import ../rules/harvest { Farmer, count_owned }
import ./session
import ./words

pub view Scores() {
  <section class="scores" aria-label="Scores">
    <Purse farmer={:poppy}/>
    <div class="price">
      if session.game.phase is :over {
        <span>"Patches"</span>
        <strong>"{session.game.harvests.size}"</strong>
        <small>"in {session.game.furrow.steps()} steps"</small>
      } else {
        <span>"Price"</span>
        <strong>"{session.game.price}"</strong>
        <small>"{2 * session.game.price} if you cut"</small>
      }
    </div>
    <Purse farmer={:cornflower}/>
  </section>
}

view Purse(farmer: Farmer) {
  live is_up = if session.game.phase is :over {
    session.game.leader() == farmer
  } else {
    session.game.turn() == farmer
  }

  <div class="purse {farmer.name}" class.up={@is_up}>
    <span><i class="token"></i>{farmer.label}</span>
    <strong>"{session.game.coins(farmer)}"</strong>
    <small>"{words.sheaf_count(count_owned(session.game.standing(), farmer))} left"</small>
  </div>
}
