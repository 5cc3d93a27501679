// The map: the valleys, and every herd where it stands.
import ../choices
import ../rules/land { Valley, households }
import ./figures { Animal }
import ./homestead { Homestead, Threads }
import ./landscape { Landscape }
import ./scene { Scene }
import ./storm { Snowfall, StormShadow }
import ../session

const valley_outline = "M-134-8C-138-66-82-104-8-104S132-78 136-10 112 104 6 106-130 66-134-8z"

// A map that isn't live shows the past, and nothing on it can be chosen.
pub view SteppeMap(scene: Scene, is_live: Bool = true) {
  <svg
    class="steppe {scene.season.name}"
    viewBox="0 0 {landscape.width} {landscape.height}"
    role="group"
    aria-label="Map of the steppe"
  >
    <Landscape/>
    if scene.season == :winter { <StormShadow storm={scene.sky.storm}/> }
    for valley in Valley.all {
      <InValley scene={scene} valley={valley}>
        <path class="pasture" d={valley_outline}/>
        if is_live and session.is_choosing_camp and scene.camp.can_reach(valley) {
          <Target valley={valley}/>
        }
        if scene.pens.get(valley) is some(count) and count > 0 { <Pens count={count}/> }
      </InValley>
    }
    <Threads scene={scene}/>
    for valley in Valley.all {
      <InValley scene={scene} valley={valley}>
        <text class="valley-name" y="-76">{valley.title}</text>
        if session.has_begun { <Outlook scene={scene} valley={valley}/> }
      </InValley>
    }
    for keeper in households key keeper {
      <Homestead scene={scene} keeper={keeper} is_live={is_live and session.has_begun}/>
    }
    for figure in scene.figures() {
      <g
        class="figure"
        class.lost={figure.is_lost}
        style.transform="translate({figure.at.x}px, {figure.at.y}px) scale({figure.scale})"
      >
        <Animal kind={figure.kind} is_ours={figure.is_ours}/>
      </g>
    }
    if scene.season == :winter { <Snowfall storm={scene.sky.storm}/> }
  </svg>
}

// Draws from the middle of a valley, in the colors of its weather.
view InValley(scene: Scene, valley: Valley, children: view()) {
  live weather = scene.sky.over(valley)

  <g
    class="valley {if scene.season == :winter { @weather.winter.name } else { @weather.summer.name }}"
    data-valley={valley.name}
    transform="translate({valley.x} {valley.y})"
  >
    children()
  </g>
}

view Target(valley: Valley) {
  <path
    id="valley-{valley.name}"
    class="target"
    d={valley_outline}
    role="button"
    tabindex="0"
    aria-label="Camp at {valley.title}"
    aria-pressed={choices.destination == valley}
    on.click={choices.choose(valley)}
    on.keydown.enter={choices.choose(valley)}
    on.keydown.space.prevent={choices.choose(valley)}
  />
  <path class="focus-ring" d={valley_outline}/>
}

// What's known of a valley's weather at this time of year.
view Outlook(scene: Scene, valley: Valley) {
  live weather = scene.sky.over(valley)

  match scene.season {
    :spring => <text class="outlook" y="-56">
      "{if scene.grazed == valley { "Grazed" } else { @weather.summer.title }} · grass for {scene.grass.get(valley) else 0}"
    </text>
    :autumn => <text class="outlook {@weather.sign.name}" y="-56">{@weather.sign.title}</text>
    :winter => <text class="outlook" y="-56">{@weather.winter.title}</text>
    else => {}
  }
}

view Pens(count: Int) {
  <g class="pens" transform="translate(-108 -14)">
    <path d="M-16 2v-12M-8 2v-14M0 2v-14M8 2v-14M16 2v-12M-19-2h38M-19-8h38"/>
    <text y="20">{count.with_noun("pen", "pens")}</text>
  </g>
}
