// The small map of overlaps, under a picture of the charts as they're laid now.
import ../game
import ../rules/pair { Overlap, Side }
import ./block { Patchwork, block_size }

pub const map_id: HtmlName = "map"

pub view OverlapMap() {
  live open = game.board.open.size

  <section id={map_id} tabindex="-1" class="map" aria-label="The map of overlaps">
    <Frame/>
    <hgroup>
      <h2>"Where do they overlap?"</h2>
      <p class="left-open">
        if @open == 1 {
          "Pinned together"
        } else {
          "{@open} of {game.pair.overlaps.size} still open"
        }
      </p>
    </hgroup>
    <Tiles/>
    <div class="buttons">
      <button class="small primary" disabled={game.trial is none} on.click={game.cross_off_trial()}>
        "Cross it off"
      </button>
      <button
        class="small"
        disabled={game.clashes_to_cross_off.is_empty()}
        on.click={game.cross_off_clashes()}
      >
        "Cross off clashes"
      </button>
    </div>
  </section>
}

// The two charts slide over each other, each going half of the way.
view Frame() {
  length = game.wedding.bed.length
  shift = game.laid else Overlap { down: 0, across: length }
  gap = if game.laid is none { block_size / 4 } else { 0 }
  (width, height) =
    ((2 * length + 1) * block_size, (length + game.wedding.bed.slip) * block_size + 30)

  <svg class="frame" viewBox="{-width / 2} {-height / 2} {width} {height}" aria-hidden="true">
    for side in Side.all {
      sign = if side == :left { -1 } else { 1 }
      x = (sign * shift.across - length) * block_size / 2 + sign * gap
      y = (sign * shift.down - length) * block_size / 2
      <g class="layer side-{side.name}" style.translate="{x}px {y}px">
        <rect class="backing" width={length * block_size} height={length * block_size}/>
        <Patchwork chart={game.pair.chart(side)} grid={game.board.cloth.grid(side)}/>
        <rect class="binding" width={length * block_size} height={length * block_size}/>
      </g>
    }
  </svg>
}

// A screen reader skips the labels, since each tile's name has both.
view Tiles() {
  slip = game.wedding.bed.slip
  top_row = game.pair.overlaps.filter(overlap => overlap.down == -slip)

  <div class="labeled" style.--columns={top_row.size}>
    <span class="corner" aria-hidden="true">"columns"</span>
    <div class="widths" aria-hidden="true">
      for i, overlap in top_row key i { <span>"{game.pair.patch_size(overlap).0}"</span> }
    </div>
    <div class="slips" aria-hidden="true">
      for down in -slip..=slip { <span>{slip_label(down)}</span> }
    </div>
    <div class="tiles">
      for i, overlap in game.pair.overlaps key i { <Tile overlap={overlap}/> }
    </div>
  </div>
}

fn slip_label(down: Int) -> Text {
  if down == 0 { "level" } else if down < 0 { "{-down} up" } else { "{down} down" }
}

view Tile(overlap: Overlap) {
  live is_crossed = game.work.crossed.has(overlap)

  <button
    class="plain tile"
    class.crossed={@is_crossed}
    class.pinned={game.board.pinned() == overlap}
    aria-label="{game.pair.name_of(overlap)}{if @is_crossed { ", crossed off" } else { "" }}"
    aria-pressed={game.laid == overlap}
    on.click={game.pick(overlap)}
  >
    <Sketch overlap={overlap}/>
    if @is_crossed {
      <svg class="cross" viewBox="0 0 10 10" aria-hidden="true">
        <path d="M2 2 8 8M8 2 2 8" pathLength="2"/>
      </svg>
    }
  </button>
}

view Sketch(overlap: Overlap) {
  length = game.wedding.bed.length
  (patch_width, patch_height) = game.pair.patch_size(overlap)
  (width, height) = (F64(2 * length - 1), F64(length + game.wedding.bed.slip + 1))
  left = (F64(length + overlap.across) - width) / 2.0
  top = (F64(length + overlap.down) - height) / 2.0

  <svg class="sketch" viewBox="{left} {top} {width} {height}" aria-hidden="true">
    <rect class="side-left" width={length} height={length}/>
    <rect class="side-right" x={overlap.across} y={overlap.down} width={length} height={length}/>
    <rect
      class="shared"
      x={overlap.across}
      y={max(overlap.down, 0)}
      width={patch_width}
      height={patch_height}
    />
  </svg>
}
