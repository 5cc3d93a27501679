import widgets/dialog
import ../choices
import ../neighbors/callers { Callers }
import ../neighbors/tiles { NeighborTiles }
import ../rules/game { manageable_flock, subsistence }
import ../rules/seasons { meat_from, year_of_meat }
import ../rules/top_up { top_ups_for }
import ../session
import ../words { fatness, meat_text, top_ups_text, year_name }
import ./news { News }
import ./panel { Camps, NotYet, Onward, Panel }
import ./reputation { NameAtStake, Reputation }

pub view Spring() {
  live game = session.game
  live has_enough_at_home = session.at_home.worth() >= subsistence

  // A family that can't set out yet is told what it usually eats.
  live meat = if @has_enough_at_home {
    meat_text(meat_from(session.at_home))
  } else {
    "{year_of_meat} sheep's worth"
  }

  <Panel kicker="Spring" title={year_name(@game.year)}>
    <News/>
    <Reputation/>
    <Callers/>
    <section>
      <div class="heading">
        <h3>"Neighbors"</h3>
        if session.can_undo {
          <button class="small" on.click={session.undo()}>"Undo"</button>
        }
      </div>
      <p class="hint">"Visit one to place animals. Far valleys have other luck."</p>
      <NeighborTiles/>
    </section>
    <section>
      <h3>"Summer pasture"</h3>
      <p class="hint">
        "Fat animals outlast the cold and bear more young. The family will eat {@meat}."
      </p>
      if @game.neglect() > 0 { <Crowded/> }
      <Camps label="Summer pasture">
        view detail(valley) {
          fat = @game.fat_to_come(:family, valley)
          "{fatness(fat)} herd, {fat}%"
          <meter aria-hidden="true" max="100" value={fat}></meter>
        }
      </Camps>
    </section>
    view footer() {
      <NameAtStake/>
      <SetOut has_enough_at_home={@has_enough_at_home}/>
    }
  </Panel>
}

view Crowded() {
  live game = session.game
  live top_ups = top_ups_for(@game)

  <div class="note crowded">
    <p>
      "A flock worth {@game.register.kept_by(:family).worth()} is more than the {manageable_flock} that you can herd well, and costs {@game.neglect()} points of fat. Place some with neighbors."
    </p>
    if not @top_ups.is_empty() {
      <p id="top-ups">{top_ups_text(@top_ups)}</p>
      <button class="small" aria-describedby="top-ups" on.click={session.play(:top_up(@top_ups))}>
        "Send the extra to your keepers"
      </button>
    }
  </div>
}

view SetOut(has_enough_at_home: Bool) {
  live game = session.game

  if @game.fortune() < subsistence {
    <p class="note">
      "A family can't live on less than {subsistence} sheep's worth. Unless the neighbors make that up, this is the end."
    </p>
    <Onward label="Leave the steppe" on.press={await give_up()}/>
  } else if not has_enough_at_home {
    <p class="note">
      "You need {subsistence} sheep's worth at home to live on. Visit a neighbor who keeps some of yours."
    </p>
    <NotYet label="Bring some animals home"/>
  } else if choices.destination is some(pasture) {
    <p class="hint prospect">
      "The herd will reach {@game.fat_to_come(:family, pasture)}% of its best fat."
    </p>
    <Onward label="Summer at {pasture.title}" on.press={session.end_season(:set_out(pasture))}/>
  } else {
    <p class="hint">"Press a valley on the map that has a dashed edge."</p>
    <NotYet label="Choose a summer pasture"/>
  }
}

fn give_up() {
  detail = "This ends the game. Have you asked everyone who could help?"
  if await dialog.confirm(
    "Leave the steppe for good?",
    detail,
    accept: "Leave",
    is_destructive: true,
  ) {
    session.end_season(:give_up)
  }
}
