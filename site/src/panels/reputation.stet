// Where the family's name stands in a spring, and what setting out would do to it.
import ../rules/land { Neighbor }
import ../rules/repute { repute_at }
import ../rules/seasons { name_on_setting_out }
import ../session
import ../words { distance_to_change, titled }

pub view Reputation() {
  live name = session.game.name

  <p class="reputation">
    "Your name is "
    <strong>"{titled(@name)}"</strong>
    ". "
    <span class="hint">{distance_to_change(@name)}</span>
  </p>
}

pub view NameAtStake() {
  live game = session.game
  live after = name_on_setting_out(@game)

  if Neighbor.all.all(it => @game.tie(it).plea is none) { return }
  if repute_at(@after) != @game.repute() {
    <p class="note at-stake falling">
      <strong>"Your title would fall. "</strong>
      "Setting out now would make your name {titled(@after)}."
    </p>
  } else if @after == @game.name {
    <p class="hint at-stake">"Setting out now would leave your name at {titled(@after)}."</p>
  } else {
    <p class="hint at-stake">"Setting out now would make your name {titled(@after)}."</p>
  }
}
