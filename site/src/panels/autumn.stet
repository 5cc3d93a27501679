import ../rules/game { bare_camp_cost }
import ../rules/market { Trade }
import ../session
import ../words { year_name }
import ./panel { Camps, Onward, Panel }

pub view Autumn() {
  live game = session.game

  <Panel kicker="Autumn" title={year_name(@game.year)}>
    <section>
      <h3>"Winter camp"</h3>
      <p class="hint">
        "The signs are often right. Staying on grass that you've grazed all summer costs {bare_camp_cost} points of fat."
      </p>
      <Camps label="Winter camp">
        view detail(valley) {
          sign = @game.sky().over(valley).sign
          <span class="sign {sign.name}">{sign.title}</span>
          if @game.pens_in(valley) > 0 { " · {@game.pens_in(valley).with_noun("pen", "pens")}" }
          if @game.pasture == valley { " · grazed" }
        }
      </Camps>
    </section>
    view footer() {
      if session.destination is some(camp) {
        <Onward
          label="Winter at {camp.title}"
          on.press={session.end_season(:face_winter(camp, Trade {}))}
        />
      } else {
        <Onward label="Choose a winter camp" is_ready={false} on.press={}/>
      }
    }
  </Panel>
}
