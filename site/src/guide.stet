// The rules, in a player's words.
import widgets/dialog
import ./map/figures { AnimalIcon }
import ./map/scene { worth_a_figure }
import ./records/legacy { rich_fortune }
import ./rules/care { followers_a_horse }
import ./rules/game { manageable_flock, subsistence }
import ./rules/goodwill {
  Standing, largest_plea, least_share, livelihood, long_drive, room_for, smallest_plea, snub_cost,
}
import ./rules/need { modest_fortune }
import ./rules/repute { Repute, best_name, notable_name, worst_name }
import ./rules/stock { Kind }
import ./words { numeral }

pub view Guide(on.close) {
  <dialog.Dialog class="guide light" aria-label="How to play" on.close={on.close()}>
    <article>
      <h2 tabindex="-1" autofocus>"How to play"</h2>
      <p>
        "Bring your family through eighteen winters, with as large a fortune as you can. If it's ever left with less than {subsistence} sheep's worth, and nobody makes that up, it has to leave the steppe."
      </p>
      <h3>"The animals"</h3>
      <ul class="animals">
        <li>
          <AnimalIcon kind={:horse}/>
          <span>
            "A horse is worth {Kind.horse.worth} sheep. It's hardy and slow to breed, and breaks the snow for {followers_a_horse} sheep or goats."
          </span>
        </li>
        <li>
          <AnimalIcon kind={:sheep}/>
          <span>"Sheep are what wealth is counted in, and sell well."</span>
        </li>
        <li>
          <AnimalIcon kind={:goat}/>
          <span>"A goat is worth a sheep. Goats breed fastest, sell for less, and die first."</span>
        </li>
      </ul>
      <p>
        "On the map, yours are red, and each figure is about {worth_a_figure} sheep's worth. A flock of more than {manageable_flock} at home gets thin."
      </p>
      <h3>"The winters"</h3>
      <p>
        "A "
        <em>"dzud"</em>
        " is a winter that kills herds: a white one with deep snow, and an iron one with ice. Each generation meets a great one. A storm weakens with distance, and every herd in a valley has the same weather. Horses, hay, pens and fat each soften it, but none stops it."
      </p>
      <h3>"The neighbors"</h3>
      <p>
        "Animals that you place stay yours, and their keeper takes a share of each spring's young, to the nearest whole animal. Goodwill grows with gifts, with those shares, and when you keep a neighbor's animals. A neighbor {long_drive} or more days away counts as far. These are their terms for a family whose name is fair."
      </p>
      <ul class="standings">
        for standing in Standing.all {
          <li>
            <strong>"{standing.title}, from {standing.least_goodwill} goodwill: "</strong>
            "keeps {room_for(standing)}, for {least_share(standing, false).title} of the young, or {least_share(standing, true).title} if far."
          </li>
        }
      </ul>
      <p class="top-up">
        "When your flock is too large to herd well, “Send the extra to your keepers” places what it's worth over {manageable_flock} with those who already keep some of yours, as far as they have room. The farthest comes first, and each gets the mix of the herd at home. No share changes, so a keeper who now wants a larger one gets none until you visit and agree to it. One Undo takes it all back."
      </p>
      <p class="overflow">
        "At each thaw but the last, a keeper keeps as much of your herd as fits their room, in the same mix, and sends the rest home. That earns and costs no goodwill. If their room shrinks at another time, the herd stays until the thaw, and can't be enlarged."
      </p>
      <p>
        "You may ask for help when a spring finds you with less than {modest_fortune}, or, with a fair name, less than three quarters of what you took into the winter. Each neighbor gives up to a sheep's worth for each point of goodwill, but keeps {livelihood} to live on."
      </p>
      <p class="pleas">
        "A neighbor who has less than {livelihood} may plead for {smallest_plea} to {largest_plea} sheep's worth. Each gift lowers the plea, and counts double as far as it's still asked for. The plea ends when it's met, or when their own herd reaches {livelihood}. Setting out before that costs {snub_cost} goodwill, times the part that's unmet, rounded up."
      </p>
      <h3>"The family's name"</h3>
      <p class="naming">
        "Word travels. Your name starts at 0, and stays from {numeral(worst_name)} to {best_name}. A gift raises it by the part that counts double. Setting out lowers it by all that open pleas still ask for, but by no more than your fortune is over {livelihood}, counting placed animals. Each heir starts with half of it, rounded toward 0. It acts on all six neighbors, on top of their goodwill."
      </p>
      <ul class="reputes">
        <li>
          <strong>"{Repute.tight_fisted.title}, at {numeral(-notable_name)} or less: "</strong>
          "keepers have half the room, and want a share that's one step larger, up to half. Help may restore half of what you took into the winter."
        </li>
        <li>
          <strong>"{Repute.fair.title}, in between: "</strong>
          "all is as it's told above."
        </li>
        <li>
          <strong>"{Repute.open_handed.title}, at {notable_name} or more: "</strong>
          "keepers have half as much room again, and take a share that's one step smaller, down to a sixth. Help may restore all that you took into the winter."
        </li>
      </ul>
      <p>
        "Room and the least share follow your name at once, but terms that you've agreed stand until they're made anew. What you may ask for is set at the thaw, and can always bring you up to {modest_fortune}. A tight-fisted family that endures with {rich_fortune} or more ends rich, and alone."
      </p>
      <button class="primary" on.click={on.close()}>"Back to the herds"</button>
    </article>
  </dialog.Dialog>
}
