// The households' gers, and the threads that tie the family to its scattered herds.
import ../choices
import ../rules/land { Household, Neighbor }
import ./figures { Ger }
import ./scene { Point, Scene, arc }

// How far the tag that counts the family's animals is from their keeper's ger.
const tag_offset = Point { x: 50.0, y: -10.0 }

pub view Threads(scene: Scene) {
  for neighbor in Neighbor.all {
    worth = scene.ours_with(:neighbor(neighbor))
    if worth == 0 or neighbor.valley == scene.camp { continue }
    ger = scene.ger_of(:neighbor(neighbor))
    <path
      class="thread {neighbor.name}"
      d={arc(scene.ger_of(:family), Point { x: ger.x + tag_offset.x, y: ger.y + tag_offset.y })}
      stroke-width={1.5 + F64(min(worth, 150)) / 40.0}
    />
  }
}

pub view Homestead(scene: Scene, keeper: Household, is_live: Bool) {
  live at = scene.ger_of(keeper)
  live worth = scene.ours_with(keeper)

  <g class="homestead" style.transform="translate({@at.x}px, {@at.y}px)">
    match keeper {
      :family => {
        <Ger is_ours={true}/>
        <text class="name ours" y="18">"Home"</text>
      }
      :neighbor(neighbor) => {
        if is_live { <Door neighbor={neighbor}/> }
        <Ger is_ours={false}/>
        <text class="name" y="18">{neighbor.title}</text>
      }
    }
    if @worth > 0 {
      <g class="tag" transform="translate({tag_offset.x} {tag_offset.y})">
        <rect x="-22" y="-12" width="44" height="24" rx="12"/>
        <text y="6">"{@worth}"</text>
      </g>
    }
  </g>
}

view Door(neighbor: Neighbor) {
  <circle
    id="door-{neighbor.name}"
    class="door"
    cy="-6"
    r="33"
    role="button"
    tabindex="0"
    aria-label="Visit {neighbor.title}"
    on.click={choices.visit(neighbor)}
    on.keydown.enter.prevent={choices.visit(neighbor)}
    on.keydown.space.prevent={choices.visit(neighbor)}
  />
}
