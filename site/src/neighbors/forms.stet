// The two things that the family can propose on a visit.
import ../map/figures { AnimalIcon }
import ../rules/care { led_in }
import ../rules/dealings { room_with, share_wanted }
import ../rules/forecast { winter_flock }
import ../rules/game { subsistence }
import ../rules/goodwill { deed_of_giving, goodwill_after }
import ../rules/land { Neighbor }
import ../rules/pleas { name_after_gift, plea_after }
import ../rules/register { placed_with }
import ../rules/saga { Move, refusal_of }
import ../rules/stock { Kind, Stock }
import ../rules/young { Share }
import ../session
import ../words { described, effect_on_plea, numeral, setting_out_cost, titled }

pub view Placing(neighbor: Neighbor) {
  live placed = session.game.register.stock(placed_with(neighbor))
  live room = room_with(session.game, neighbor)
  live least = share_wanted(session.game, neighbor)
  var wanted = @placed
  var share = if @placed.is_empty() { @least } else { session.game.tie(neighbor).share }

  live flock = winter_flock(session.game, neighbor, @wanted)

  // A mix like the herd at home, as far as the neighbor has room and the family can do without it.
  live most_to_send = max(min(@room - @placed.worth(), session.at_home.worth() - subsistence), 0)
  live sendable = session.at_home.portion(@most_to_send)

  <form on.submit={session.conclude(:agree(neighbor, @wanted, @share))}>
    <Sliders
      animals={edit @wanted}
      pool={session.at_home.plus(@placed)}
      to="With {neighbor.title}"
    />
    <div class="row">
      <span class="room" class.over={@wanted.worth() > @room}>
        "Worth {@wanted.worth()}, with room for {@room}"
      </span>
      <button
        type="button"
        class="small end"
        disabled={@sendable.is_empty()}
        on.click={@wanted = @placed.plus(@sendable)}
      >
        "Fill with a mix"
      </button>
      <button
        type="button"
        class="small"
        disabled={@wanted.is_empty()}
        on.click={@wanted = Stock {}}
      >
        "All home"
      </button>
    </div>
    <p class="hint led">
      "With yours, {neighbor.title}'s horses could lead {led_in(@flock)} of {@flock.small()} sheep and goats through the snow."
    </p>
    <div class="terms">
      <span id="share-label">"{neighbor.title}'s share of the young"</span>
      <div class="segmented" role="group" aria-labelledby="share-label">
        for choice in Share.all {
          <button type="button" aria-pressed={@share == choice} on.click={@share = choice}>
            {choice.title}
          </button>
        }
      </div>
      <p class="hint">
        "{neighbor.title} asks for {@least.title} or more. Each sheep's worth of young that they get earns you a point of goodwill."
      </p>
    </div>
    <Proposal move={:agree(neighbor, @wanted, @share)} label="Shake on it"/>
  </form>
}

pub view Giving(neighbor: Neighbor) {
  var gift = Stock {}
  live goodwill = session.game.goodwill(neighbor)
  live plea = session.game.tie(neighbor).plea
  live after = goodwill_after(@goodwill, deed_of_giving(@gift, @plea))
  live left = plea_after(session.game, neighbor, @gift)
  live name = name_after_gift(session.game, neighbor, @gift)

  <form on.submit={session.conclude(:give(neighbor, @gift))}>
    <Sliders animals={edit @gift} pool={session.at_home} to="For {neighbor.title}"/>
    <p class="hint outcome">
      if @gift.is_empty() {
        "A gift is theirs for good. Each sheep's worth earns a point of goodwill"
        if @plea is some(plea) { ", or two for the {plea.unmet} that they still ask for" }
        "."
      } else {
        "A gift of {described(@gift)} would take their goodwill from {@goodwill} to {@after}."
        if @plea is not none {
          " It would {effect_on_plea(@left)}."
          if @left is some(left) {
            " Setting out would then cost {setting_out_cost(left, @after)}."
          }
        }
      }
    </p>
    <p class="hint name-after">
      if @name == session.game.name {
        "Your name would stay at {titled(@name)}."
      } else {
        "Your name would go from {numeral(session.game.name)} to {titled(@name)}."
      }
    </p>
    <Proposal move={:give(neighbor, @gift)} label="Make the gift"/>
  </form>
}

// Divides each kind in `pool` between home and somewhere else, which gets `animals`.
view Sliders(edit animals: Stock, pool: Stock, to: Str) {
  <div class="sliders">
    <small class="from">"At home"</small>
    <small class="to">{to}</small>
    for kind in Kind.all {
      count = @animals.count(kind)
      <AnimalIcon kind={kind}/>
      <span class="staying">"{pool.count(kind) - count}"</span>
      <input
        type="range"
        aria-label="{to}: {kind.many}"
        min="0"
        max={pool.count(kind)}
        disabled={pool.count(kind) == 0}
        value={count}
        on.input={@animals = @animals.with_count(kind, value)}
      />
      <strong class="going">"{count}"</strong>
    }
  </div>
}

// A form's button, and the reason that it can't be pressed.
view Proposal(move: Move, label: Str) {
  live refusal = refusal_of(session.game, move)

  <footer>
    <p role="status">
      if @refusal is some(refusal) and refusal != :no_change { {refusal.reason} }
    </p>
    <button class="primary" disabled={@refusal is not none}>{label}</button>
  </footer>
}
