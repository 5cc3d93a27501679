import ../choices
import ../rules/heirs { is_kin }
import ../rules/land { Neighbor }
import ../rules/register { placed_with }
import ../session

pub view NeighborTiles() {
  live game = session.game

  <div class="tiles neighbors">
    for neighbor in Neighbor.all {
      placed = @game.register.stock(placed_with(neighbor)).worth()
      <button class="tile" data-neighbor={neighbor.name} on.click={choices.visit(neighbor)}>
        <span class="name">
          <strong>{neighbor.title}</strong>
          if placed > 0 {
            <span class="placed"><span class="sr-only">"keeps "</span>"{placed}"</span>
          }
        </span>
        <small>
          if is_kin(@game, neighbor) { "Kin" } else { {@game.standing(neighbor).title} }
          " · {distance_text(@game.camp.days_to(neighbor.valley))}"
        </small>
        <meter aria-label="Goodwill" max="100" value={@game.goodwill(neighbor)}></meter>
      </button>
    }
  </div>
}

pub fn distance_text(days: Int) -> Text {
  if days == 0 { "here" } else { "{days} days" }
}
