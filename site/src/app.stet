import ./map/scene { scene_of }
import ./map/steppe_map { SteppeMap }
import ./rules/game { Game }

view Page() {
  <main class="light"><SteppeMap scene={scene_of(Game(1))}/></main>
}
