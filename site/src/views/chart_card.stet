// One family's chart, with its row counts beside it and its bans below.
import ../game
import ../rules/chart { Ban, Count }
import ../rules/faults { Seam, bad_seams, standing }
import ../rules/grid { Square, column_letter }
import ../rules/pair { Overlap, Place, Side }
import ./block { Swatch }
import ./square { SquareButton }

pub view ChartCard(side: Side, edit pointed_at: Place?) {
  // The Tab key stops once in each chart, and the arrows go on from there.
  var tab_stop = Square { row: 0, column: 0 }

  chart = game.pair.chart(side)
  family = game.wedding.family(side)

  <section
    id={chart_id(side)}
    tabindex="-1"
    class="chart side-{side.name}"
    aria-label="The {family} chart"
    style.--columns={chart.width}
  >
    <h2>"The {family} chart"</h2>
    <div class="sheet">
      <div class="letters" aria-hidden="true">
        for column in 0..chart.width { <span>{column_letter(column)}</span> }
      </div>
      <div class="numbers" aria-hidden="true">
        for row in 0..chart.height { <span>"{row + 1}"</span> }
      </div>
      <div class="squares">
        for square in chart.squares() key square.name() {
          <SquareButton
            place={Place { side, square }}
            is_tab_stop={square == @tab_stop}
            pointed_at={edit @pointed_at}
            on.focus={@tab_stop = square}
          />
        }
        for i, seam in bad_seams(game.board, side) key i { <SeamMark seam={seam}/> }
        if game.laid is some(overlap) { <PatchOutline side={side} overlap={overlap}/> }
      </div>
      <div class="counts">
        for row in 0..chart.height {
          <div>
            for count in chart.counts if count.row == row key count.motif {
              <CountChip side={side} count={count}/>
            }
          </div>
        }
      </div>
    </div>
    <div class="bans">
      <h3>"Never touching"</h3>
      <ul>
        for i, ban in chart.bans key i { <BanChip ban={ban}/> }
      </ul>
    </div>
  </section>
}

pub fn chart_id(side: Side) -> HtmlName {
  if side == :left { "left-chart" } else { "right-chart" }
}

view PatchOutline(side: Side, overlap: Overlap) {
  (width, height) = game.pair.patch_size(overlap)
  sign = if side == :left { 1 } else { -1 }

  <div
    class="patch"
    class.pinned={game.trial is none}
    style.--left={max(sign * overlap.across, 0)}
    style.--top={max(sign * overlap.down, 0)}
    style.--width={width}
    style.--height={height}
  ></div>
}

view SeamMark(seam: Seam) {
  <span
    class="bad-seam"
    aria-hidden="true"
    style.--x={F64(seam.first.column + seam.second.column + 1) / 2.0}
    style.--y={F64(seam.first.row + seam.second.row + 1) / 2.0}
  >
    "×"
  </span>
}

view CountChip(side: Side, count: Count) {
  label = "Row {count.row + 1} takes {count.amount()}"

  <span
    class="count"
    data-standing={standing(game.board, side, count).name}
    role="img"
    aria-label={label}
    data-tip={label}
  >
    <b>"{count.wanted}"</b>
    <span class="sample"><Swatch motif={count.motif}/></span>
  </span>
}

view BanChip(ban: Ban) {
  label = "A {ban.one.name} never touches {if ban.one == ban.other { "another" } else { "a" }} {ban.other.name}"

  <li class="ban" data-tip={label}>
    <span class="sr-only">{label}</span>
    <span class="sample"><Swatch motif={ban.one}/></span>
    <span class="sample"><Swatch motif={ban.other}/></span>
  </li>
}
