import ../choices
import ../records/legacy { legacy_of, renown_for }
import ../rules/game { subsistence }
import ../rules/land { Neighbor }
import ../session
import ../words { head_in, titled }
import ./panel { Onward, Panel }

pub view Ending() {
  live game = session.game
  live legacy = legacy_of(@game)
  live renown = renown_for(@legacy.fortune, @game.repute())
  live is_ruined = @game.season == :ruined
  live friends = Neighbor.all.filter(it => @game.standing(it) != :stranger).map(it => it.title[..])

  <Panel
    kicker="After {@game.past.size.with_noun("winter", "winters")} on steppe {@game.seed}"
    title={if @is_ruined { "The road to town" } else { @renown.title }}
  >
    <p class="story">
      if @is_ruined {
        "{head_in(@game.year)} folds the ger for the last time. Animals in a far valley, or a friend who owed a favor, might have saved the family."
      } else if @legacy.fortune < subsistence {
        "The herd is too small to live on, but the family's neighbors will see it through."
      } else {
        {@renown.story}
      }
    </p>
    <dl class="rivals">
      <div><dt>"Your fortune"</dt><dd class="ours">"{@legacy.fortune}"</dd></div>
      <div><dt>"Your cousin's, alone"</dt><dd>"{@legacy.cousin}"</dd></div>
    </dl>
    <dl class="sums">
      <div><dt>"Your poorest thaw"</dt><dd>"{@legacy.lowest}"</dd></div>
      <div><dt>"Given away"</dt><dd>"{@legacy.given}"</dd></div>
      <div><dt>"Young shared with keepers"</dt><dd>"{@legacy.young_shared}"</dd></div>
      <div><dt>"Given to you in need"</dt><dd>"{@legacy.received}"</dd></div>
      <div>
        <dt>"Friends"</dt>
        <dd>
          if @friends.is_empty() { "None" } else { {@friends.join(", ")} }
        </dd>
      </div>
      <div><dt>"The family's name"</dt><dd>"{titled(@game.name)}"</dd></div>
    </dl>
    <button
      on.click={
        if choices.retell.running { choices.recall(none) } else { choices.retell(@game.past.size) }
      }
    >
      if choices.retell.running { "Stop" } else { "Watch the winters again" }
    </button>
    view footer() {
      <button on.click={await session.start_over(seed: @game.seed)}>
        "Face the same weather again"
      </button>
      <Onward label="Try another steppe" on.press={await session.start_over()}/>
    }
  </Panel>
}
