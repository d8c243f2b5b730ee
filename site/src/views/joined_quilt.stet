// The finished quilt, bordered and hung from a rail.
import ../rules/pair { Side }
import ../rules/wedding { Wedding }
import ./block { Patchwork, block_size }

const border = 30
const margin = 66

pub view JoinedQuilt(wedding: Wedding) {
  pair = wedding.puzzle.pair
  answer = wedding.puzzle.answer
  (down, across) = (answer.overlap.down * block_size, answer.overlap.across * block_size)
  width = wedding.bed.length * block_size + across
  height = wedding.bed.length * block_size + down.abs()
  (patch_width, patch_height) = pair.patch_size(answer.overlap)

  <svg
    class="quilt"
    viewBox="{-margin} {-margin} {width + 2 * margin} {height + 2 * margin}"
    role="img"
    aria-label="The joined quilt"
  >
    <Rail width={width}/>
    <Backing width={width} height={height}/>
    for side in Side.all {
      (x, y) = if side == :left { (0, max(-down, 0)) } else { (across, max(down, 0)) }
      <g class="placed side-{side.name}" transform="translate({x} {y})">
        <g class="half"><Patchwork chart={pair.chart(side)} grid={answer.cloth.grid(side)}/></g>
      </g>
    }
    <g class="finishing">
      <rect width={width} height={height} fill="url(#wadding)"/>
      <rect
        class="shared"
        x={across}
        y={down.abs()}
        width={patch_width * block_size}
        height={patch_height * block_size}
      />
      <text x={width / 2} y={height + 18}>"{wedding.left.name} ♥︎ {wedding.right.name}"</text>
    </g>
  </svg>
}

view Rail(width: Int) {
  <g class="rail">
    <rect x="-54" y="-51" width={width + 108} height="8" rx="4"/>
    for x in [-55, width + 55] { <circle cx={x} cy="-47" r="8"/> }
  </g>
  for i in 0..=4 {
    <rect x={i * width / 4 - 11} y="-55" width="22" height="28" rx="4" fill="url(#families)"/>
  }
}

// The border runs from one family's color to the other's. Plain cloth fills the corners that
// neither chart reaches.
view Backing(width: Int, height: Int) {
  <defs>
    <linearGradient id="families" gradientUnits="userSpaceOnUse" x1="0" x2={width}>
      <stop class="side-left" offset="0.15"/>
      <stop class="side-right" offset="0.85"/>
    </linearGradient>
    <radialGradient id="puff" r="0.72">
      <stop offset="0.55" stop-color="#2a160a" stop-opacity="0"/>
      <stop offset="1" stop-color="#2a160a" stop-opacity="0.3"/>
    </radialGradient>
    <pattern id="wadding" width="60" height="60" patternUnits="userSpaceOnUse">
      <rect width="60" height="60" fill="url(#puff)"/>
    </pattern>
    <pattern id="calico" width="60" height="60" patternUnits="userSpaceOnUse">
      <rect width="60" height="60" fill="#fbf1dc"/>
      <circle class="ring" cx="24" cy="30" r="12"/>
      <circle class="ring" cx="36" cy="30" r="12"/>
    </pattern>
  </defs>
  <g fill="url(#families)">
    <rect x={-border} y={-border} width={width + 2 * border} height={height + 2 * border}/>
    for x in -border..width + border by border {
      <circle cx={x + border / 2} cy={height + border} r={border / 2}/>
    }
  </g>
  <rect class="hem" x="-24" y="-24" width={width + 48} height={height + 52} rx="4"/>
  <rect width={width} height={height} fill="url(#calico)" stroke="#fbf1dc" stroke-width="5"/>
}
