import ../neighbors/tiles { NeighborTiles }
import ../rules/game { manageable_flock }
import ../rules/seasons { year_of_meat }
import ../session
import ../words { fatness, year_name }
import ./panel { Camps, Onward, Panel }

pub view Spring() {
  live game = session.game

  <Panel kicker="Spring" title={year_name(@game.year)}>
    <section>
      <div class="heading">
        <h3>"Neighbors"</h3>
        if session.can_undo {
          <button class="small" on.click={session.undo()}>"Undo"</button>
        }
      </div>
      <p class="hint">
        "Visit one to place animals. The farther off, the less they share your luck."
      </p>
      <NeighborTiles/>
    </section>
    <section>
      <h3>"Summer pasture"</h3>
      <p class="hint">
        "Fat animals outlast the cold and bear more young. The family will eat {year_of_meat} sheep's worth."
      </p>
      if @game.neglect() > 0 {
        <p class="note crowded">
          "A flock worth {@game.register.kept_by(:family).worth()} is more than the {manageable_flock} that you can herd well, and costs {@game.neglect()} points of fat. Place some with neighbors."
        </p>
      }
      <Camps label="Summer pasture">
        view detail(valley) {
          fat = @game.fat_to_come(:family, valley)
          "{fatness(fat)} herd, {fat}%"
          <meter aria-hidden="true" max="100" value={fat}></meter>
        }
      </Camps>
    </section>
    view footer() { <SetOut/> }
  </Panel>
}

view SetOut() {
  if session.destination is some(pasture) {
    <Onward label="Summer at {pasture.title}" on.press={session.end_season(:set_out(pasture))}/>
  } else {
    <Onward label="Choose a summer pasture" is_ready={false} on.press={}/>
  }
}
