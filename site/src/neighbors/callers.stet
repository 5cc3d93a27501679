// Who comes to the family's door in the spring, and whose doors the family can go to.
import ../rules/boarding { boarding_share, boarding_years, standing_offer }
import ../rules/dealings { help_offered }
import ../rules/game { subsistence }
import ../rules/goodwill { Plea, spare_worth }
import ../rules/land { Neighbor }
import ../rules/pleas { gift_for_plea, plea_after }
import ../rules/register { own_herd }
import ../rules/saga { refusal_of }
import ../session
import ../words { described, effect_on_plea, setting_out_cost }

pub view Callers() {
  live game = session.game

  if @game.need > 0 { <Help/> }
  for neighbor in Neighbor.all {
    if @game.tie(neighbor).plea is some(plea) { <PleaCard neighbor={neighbor} plea={plea}/> }
  }
  if standing_offer(@game) is some(offer) {
    <div class="caller offer">
      <p>
        <strong>"{offer.neighbor.title} asks you to keep {described(offer.animals)} "</strong>
        "for {boarding_years} winters, for {boarding_share.title} of their young."
      </p>
      <button class="small" on.click={session.play(:board)}>"Take them in"</button>
    </div>
  }
}

view Help() {
  live game = session.game

  <div class="caller help">
    <p>
      <strong>"Word of your hardship has gone round. "</strong>
      "You may ask for up to {@game.need} sheep's worth. Each one uses up a point of goodwill."
    </p>
    <ul>
      for neighbor in Neighbor.all {
        help = help_offered(@game, neighbor)
        <li>
          if not help.is_empty() {
            <span>"{neighbor.title} offers {described(help)}"</span>
            <button
              class="small"
              aria-label="Ask {neighbor.title}"
              on.click={session.play(:ask(neighbor))}
            >
              "Ask"
            </button>
          } else if @game.goodwill(neighbor) == 0 {
            <span class="muted">"{neighbor.title} owes you nothing"</span>
          } else if spare_worth(@game.register.stock(own_herd(neighbor))) == 0 {
            <span class="muted">"{neighbor.title} has nothing to spare"</span>
          } else {
            <span class="muted">"{neighbor.title} can't split a horse"</span>
          }
        </li>
      }
    </ul>
  </div>
}

view PleaCard(neighbor: Neighbor, plea: Plea) {
  live game = session.game
  live gift = gift_for_plea(session.at_home, plea.unmet)

  <div class="caller plea">
    <p>
      <strong>"{neighbor.title} has too little to live on, "</strong>
      "and {if plea.unmet < plea.asked { "still asks" } else { "asks" }} for {plea.unmet} sheep's worth, which counts double. "
      if refusal_of(@game, :give(neighbor, @gift)) is none {
        "A gift of {described(@gift)} would {effect_on_plea(plea_after(@game, neighbor, @gift))}. "
      } else {
        "You can't give any animal and still have {subsistence} sheep's worth at home. "
      }
      "Setting out now would cost {setting_out_cost(plea, @game.goodwill(neighbor))}."
    </p>
    <button
      class="small"
      disabled={refusal_of(@game, :give(neighbor, @gift)) is not none}
      on.click={session.play(:give(neighbor, @gift))}
    >
      "Help {neighbor.title}"
    </button>
  </div>
}
