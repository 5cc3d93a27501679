// The map in its frame, showing either the present or a winter that's being recalled.
import page
import extra/zoomable { Zoomable }
import extra/zoomable/zoom { Zoom }
import ../choices
import ../session
import ../words { head_in, year_name }
import ./framing { showing }
import ./scene { scene_of, scene_of_past_winter }
import ./steppe_map { SteppeMap }

// A click gives the focus too, but the browser doesn't mark it, and the map then stays where it is.
const keyboard_focus = ".steppe :focus-visible"

// A little longer than the map takes to move.
const glide = 300ms

pub view Atlas() {
  var shown = Zoom.new()

  // The zoom that the keyboard's focus last asked for. If `shown` is any other, something else has
  // moved the map, and the focus may be out of sight.
  var framed = Zoom.new()

  live game = session.game
  live past = @game.past.first_where(year => choices.recalled == year.number)
  live scene = if @past is some(year) {
    scene_of_past_winter(@game.seed, year)
  } else {
    scene_of(@game)
  }

  fn frame_focus() {
    part = page.rect(keyboard_focus) else return
    map = page.rect(".steppe") else return
    @shown = showing(@shown, part, map)
    @framed = @shown
  }

  // The browser has scrolled the window to where the focus was before the map moved.
  action follow_focus() {
    restart if running

    if not page.exists(keyboard_focus) { return }
    frame_focus()
    Window.scroll_into_view("map")
    await sleep(glide)
    for (id, _) in Window.find(keyboard_focus, "id") { Window.scroll_into_view(id) }
  }

  // The wheel or a finger may take the map anywhere, so the focus goes to its frame.
  task release_focus {
    restart on @shown

    if @shown != @framed and page.exists(keyboard_focus) {
      Window.focus_match("#map [role=group][aria-label=Map]", 0)
    }
  }

  <Zoomable
    label="Map"
    most={4.0}
    zoom={edit @shown}
    on.focusin={follow_focus()}
    on.keydown={frame_focus()}
  >
    <SteppeMap scene={@scene} is_live={@past is none}/>
  </Zoomable>
  if @past is some(year) {
    <div class="recalling">
      <span>
        "Winter {year.number}, the {year_name(year.number)}, in {head_in(year.number)}'s time"
      </span>
      <button class="small" on.click={choices.recall(none)}>"Back to the present"</button>
    </div>
  }
}
