import ../rules/weather { Seed }
import ../saving
import ../session
import ./panel { NotYet, Onward, Panel }

pub view Welcome() {
  var seed: Seed? = Seed(1 + Random.below(9999))

  <Panel kicker="Three generations, eighteen winters" title="All that you own has four legs">
    <p class="lead">
      "Your family has 8 horses, 50 sheep and 30 goats. One dzud, a winter of deep snow or ice, can kill most of them. And one is surely coming."
    </p>
    <ol class="steps">
      <li>
        <strong>"In spring, scatter the herd. "</strong>
        "Distant neighbors will keep your animals for a share of the young. No storm ices every valley."
      </li>
      <li>
        <strong>"In autumn, read the signs. "</strong>
        "Pick a winter camp, and sell animals for hay and pens. Keep horses, since they break the snow for the rest."
      </li>
      <li>
        <strong>"When the ice comes, count your friends. "</strong>
        "Those you were good to will give what they can spare."
      </li>
    </ol>
    <label>
      "Steppe number"
      <input inputmode="numeric" value={edit @seed}/>
      <small>"The same number brings the same weather, so a friend can face your winters."</small>
    </label>
    view footer() {
      if saving.is_unreadable {
        <p class="note" role="alert">
          "There's a saved game that this version can't read. It's kept as it is, unless you agree to replace it."
        </p>
      }
      if @seed is some(seed) {
        <Onward label="Begin" on.press={await session.begin(seed)}/>
      } else {
        <NotYet label="Choose a number from 1 to 99999"/>
      }
    }
  </Panel>
}
