// The map in its frame, showing either the present or a winter that's being recalled.
import extra/zoomable { Zoomable }
import ../session
import ../words { head_in, year_name }
import ./scene { scene_of, winter_of }
import ./steppe_map { SteppeMap }

pub view Atlas() {
  live game = session.game
  live past = @game.past.first_where(year => session.recalled == year.number)
  live scene = if @past is some(year) { winter_of(@game.seed, year) } else { scene_of(@game) }

  <Zoomable label="Map" most={4.0}><SteppeMap scene={@scene} is_live={@past is none}/></Zoomable>
  if @past is some(year) {
    <div class="recalling">
      <span>
        "Winter {year.number}, the {year_name(year.number)}, in {head_in(year.number)}'s time"
      </span>
      <button class="small" on.click={session.recall(none)}>"Back to the present"</button>
    </div>
  }
}
