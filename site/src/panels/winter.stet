import ../rules/flocks { Toll }
import ../rules/land { Neighbor }
import ../rules/register { own_herd }
import ../session
import ../words { described, winter_story }
import ./panel { Onward, Panel }

pub view Winter() {
  live game = session.game
  live winter = @game.sky().over(@game.camp).winter
  live ours = @game.tolls.filter(toll => toll.herd.owner == :family)
  live lost = @ours.sum(toll => toll.lost.worth())
  live theirs =
    Neighbor.all.filter_map(it => @game.tolls.first_where(toll => toll.herd == own_herd(it)))
  live stricken = @theirs.filter(toll => toll.winter is :white | :iron)

  <Panel kicker="Winter" title="{@winter.title} at {@game.camp.title}">
    <p class="story">{winter_story(@winter)}</p>
    <p class="reckoning">
      "Your fortune goes from "
      <strong>"{@game.fortune() + @lost}"</strong>
      " to "
      <strong>"{@game.fortune()}"</strong> "."
    </p>
    <section>
      <h3>"Your herds"</h3>
      <ul class="tolls ours">
        for toll in @game.tolls
            if toll.herd.owner == :family or toll.herd.keeper == :family
            key toll.herd {
          <TollRow toll={toll}/>
        }
      </ul>
    </section>
    if not @stricken.is_empty() {
      <section>
        <h3>"Neighbors in the storm"</h3>
        <ul class="tolls theirs">
          for toll in @stricken key toll.herd { <TollRow toll={toll}/> }
        </ul>
      </section>
    }
    view footer() {
      <Onward label="Wait for the thaw" on.press={session.end_season(:thaw)}/>
    }
  </Panel>
}

view TollRow(toll: Toll) {
  live before = toll.left.worth() + toll.lost.worth()

  <li class.neighbors-own={toll.herd.owner != :family}>
    <strong>
      match (toll.herd.owner, toll.herd.keeper) {
        (:family, :family) => "At home"
        (:family, :neighbor(keeper)) => "With {keeper.title}"
        (:neighbor(owner), :family) => "{owner.title}'s, in your care"
        (:neighbor(owner), _) => "{owner.title}'s own"
      }
    </strong>
    <span class="weather {toll.winter.name}">{toll.winter.title}</span>
    <span class="survivors" aria-hidden="true">
      <span style.width="{toll.left.worth() * 100 / max(@before, 1)}%"></span>
    </span>
    <small>"Lost {described(toll.lost)}"</small>
  </li>
}
