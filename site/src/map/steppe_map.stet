// The map: the valleys, and every herd where it stands.
import ../rules/land { Household, Neighbor, Valley }
import ./figures { Animal, Ger }
import ./landscape { Landscape }
import ./scene { Scene }

const valley_outline = "M-134-8C-138-66-82-104-8-104S132-78 136-10 112 104 6 106-130 66-134-8z"

pub view SteppeMap(scene: Scene) {
  <svg
    class="steppe {scene.season.name}"
    viewBox="0 0 {landscape.width} {landscape.height}"
    role="group"
    aria-label="Map of the steppe"
  >
    <Landscape/>
    for valley in Valley.all { <ValleyGround valley={valley}/> }
    for neighbor in Neighbor.all {
      <Homestead scene={scene} keeper={:neighbor(neighbor)} name={neighbor.title}/>
    }
    <Homestead scene={scene} keeper={:family} name="Home"/>
    for figure in scene.figures() {
      <g
        class="figure"
        class.lost={figure.is_lost}
        style.transform="translate({figure.at.x}px, {figure.at.y}px)"
      >
        <Animal kind={figure.kind} is_ours={figure.is_ours}/>
      </g>
    }
  </svg>
}

view ValleyGround(valley: Valley) {
  <g class="valley" transform="translate({valley.x} {valley.y})">
    <path class="pasture" d={valley_outline}/>
    <text class="valley-name" y="-74">{valley.title}</text>
  </g>
}

view Homestead(scene: Scene, keeper: Household, name: Str) {
  live at = scene.ger_of(keeper)

  <g
    class="homestead"
    class.ours={keeper == :family}
    style.transform="translate({@at.x}px, {@at.y}px)"
  >
    <Ger is_ours={keeper == :family}/>
    <text class="household-name" y="18">{name}</text>
  </g>
}
