// What's shown in place of the workbench once the quilt is joined.
import ../address { link_to, meet_new_couple }
import ../game
import ../rules/grid { Grid }
import ../rules/pair { Side }
import ./block { Patchwork, block_size }
import ./joined_quilt { JoinedQuilt }

pub view Finale() {
  (width, height) = game.pair.patch_size(game.wedding.puzzle.answer.overlap)
  shared = width * height

  <div
    class="finale"
    role="group"
    aria-label="The quilt is joined"
    tabindex="-1"
    autofocus
    on.mount={Window.scroll("html", 0, 0)}
  >
    <JoinedQuilt wedding={game.wedding}/>
    <section>
      <h2>"Two charts, one quilt"</h2>
      <p class="summary">
        "It has {game.pair.places().size - shared} motifs, and {shared} of them belong to both families."
      </p>
      <div class="row">
        if game.wedding.id.next_in_album() is some(next) {
          <a class="button primary" href={link_to(next)}>"The next wedding"</a>
        } else {
          <button
            class="primary"
            on.click={meet_new_couple(game.wedding.puzzle.grade, game.wedding.bed)}
          >
            "A new couple"
          </button>
        }
        <button on.click={game.restart()}>"Unpick it all"</button>
      </div>
      <h3>"Neither could have done it alone"</h3>
      for side in Side.all { <TwoWays side={side}/> }
    </section>
    <Petals/>
  </div>
}

view TwoWays(side: Side) {
  answer = game.wedding.puzzle.answer.cloth.grid(side)
  rival = game.wedding.puzzle.rival.grid(side)

  <figure class="side-{side.name}">
    <Completion side={side} grid={answer} other={rival}/>
    <Completion side={side} grid={rival} other={answer}/>
    <figcaption>
      "The {game.wedding.family(side)} rules allow both of these. The bright squares differ."
    </figcaption>
  </figure>
}

view Completion(side: Side, grid: Grid, other: Grid) {
  chart = game.pair.chart(side)

  <svg
    class="completion"
    viewBox="0 0 {chart.width * block_size} {chart.height * block_size}"
    aria-hidden="true"
  >
    <Patchwork chart={chart} grid={grid}/>
    for square in chart.squares() if grid.at(square) == other.at(square) key square.name() {
      <rect
        class="veil"
        x={square.column * block_size}
        y={square.row * block_size}
        width={block_size}
        height={block_size}
      />
    }
  </svg>
}

// The multipliers just scatter the petals, so that no two fall alike.
view Petals() {
  <div class="petals" aria-hidden="true">
    for i in 0..36 {
      <i
        style.left="{i * 37 % 100}%"
        style.animation-delay="{900 + i * 271 % 2600}ms"
        style.--drift="{i * 53 % 30 - 15}vw"
      ></i>
    }
  </div>
}
