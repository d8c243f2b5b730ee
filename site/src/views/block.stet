// The four quilt blocks, each drawn in a square of `block_size`.
import ../rules/chart { Chart }
import ../rules/grid { Grid, Motif }

pub const block_size = 60

// A block for use among HTML. It's as wide as whatever holds it.
pub view Swatch(motif: Motif) {
  <svg class="swatch" viewBox="0 0 {block_size} {block_size}" aria-hidden="true">
    <Block motif={motif}/>
  </svg>
}

// All of a chart's sewn squares, for use inside an <svg>.
pub view Patchwork(chart: Chart, grid: Grid) {
  for square in chart.squares() key square.name() {
    motif = grid.at(square) else continue
    <g transform="translate({square.column * block_size} {square.row * block_size})">
      <Block motif={motif}/>
    </g>
  }
}

// A block for use inside an <svg>.
pub view Block(motif: Motif) {
  <g class="block" data-motif={motif.name}>
    match motif {
      :heart => <Heart/>
      :star => <Star/>
      :tree => <Tree/>
      :moon => <Moon/>
    }
  </g>
}

view Heart() {
  <rect width="60" height="60" fill="#f7d9cd"/>
  <path d="M0 60V42L18 60ZM60 60V42L42 60Z" fill="#eeb7a8"/>
  <path d="M30 52 8 30V18L15 11H22L30 19 38 11H45L52 18V30Z" fill="#c9453d"/>
  <path d="M30 52V19L38 11H45L52 18V30Z" fill="#ad3130"/>
  <path class="thread" d="M30 45 13 28V20L17 16H20L30 26 40 16H43L47 20V28Z"/>
}

view Star() {
  <rect width="60" height="60" fill="#dfa231"/>
  <path d="M0 0H18V18H0ZM42 0H60V18H42ZM0 42H18V60H0ZM42 42H60V60H42Z" fill="#e8b54d"/>
  <path
    d="M18 18V5L30 17 42 5V18H55L43 30 55 42H42V55L30 43 18 55V42H5L17 30 5 18Z"
    fill="#fff4d8"
  />
  <path d="M30 20 40 30 30 40 20 30Z" fill="#c4741f"/>
  <path class="thread" d="M30 25 35 30 30 35 25 30Z"/>
}

view Tree() {
  <rect width="60" height="60" fill="#cfe0b9"/>
  <path d="M0 0H18L0 18ZM60 0H42L60 18Z" fill="#b3cc9b"/>
  <rect x="26" y="46" width="8" height="9" fill="#7c5234"/>
  <path d="M30 5 45 24H38L52 46H8L22 24H15Z" fill="#48824f"/>
  <path d="M30 5 45 24H38L52 46H30Z" fill="#33683f"/>
  <path class="thread" d="M30 13V43M30 26 19 41M30 26 41 41"/>
}

view Moon() {
  <rect width="60" height="60" fill="#2c3d6e"/>
  <path d="M60 0V60H0Z" fill="#364a82"/>
  <path d="M32 9A21 21 0 1 0 50 38 17.2 17.2 0 0 1 32 9Z" fill="#f6ecd0"/>
  <path d="M44 15 48 20 44 25 40 20Z" fill="#f0bf52"/>
  <path class="thread on-pale" d="M20 18A16 16 0 0 0 39 44"/>
}
