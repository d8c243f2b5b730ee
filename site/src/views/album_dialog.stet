// The list of weddings to choose from.
import icons { Icon }
import widgets/dialog
import ../address { link_to, meet_new_couple }
import ../game
import ../rules/album { album }
import ../rules/bed { Bed }
import ../rules/grade { Grade }
import ../rules/grid { Motif }
import ../rules/wedding { Wedding, WeddingId, invented_couple, title_for }
import ../shelf
import ./block { Block, Patchwork, block_size }
import ./grade_badge { GradeBadge }

live weddings = List.filled_by(album.size, i => Wedding(:from_album(i + 1)))

pub view AlbumDialog(on.close) {
  <dialog.Dialog class="album" aria-label="The wedding album" on.close={on.close()}>
    <header>
      <h2>"The wedding album"</h2>
      <button class="ghost icon" aria-label="Close" on.click={on.close()}>
        <Icon name={icons.x}/>
      </button>
    </header>
    for bed in Bed.all {
      <section>
        <h3>"{bed.label} quilts " <small>"charts of {bed.length} × {bed.length}"</small></h3>
        <div class="cards">
          for wedding in @weddings if wedding.bed == bed key wedding.id.key() {
            <Card id={wedding.id} on.open={on.close()}>
              <Snapshot wedding={wedding} is_joined={shelf.was_joined(wedding.id)}/>
              <span>{wedding.title()}</span>
              <GradeBadge grade={wedding.puzzle.grade}/>
            </Card>
          }
          <NewCouple bed={bed} on.open={on.close()}/>
          for id in shelf.played() key id.key() {
            if id is :invented(grade, size, seed) and size == bed {
              <Card id={id} on.open={on.close()}>
                <Emblem seed={seed} is_joined={shelf.was_joined(id)}/>
                <span>{title_for(invented_couple(seed))}</span>
                <p class="number">"No. {seed}"</p>
                if grade is some(named) { <GradeBadge grade={named}/> }
              </Card>
            }
          }
        </div>
      </section>
    }
  </dialog.Dialog>
}

view NewCouple(bed: Bed, on.open) {
  <div class="couple new">
    <p><Icon name={icons.dices}/>"A new couple"</p>
    for grade in Grade.all {
      <button
        class="small grade-{grade.name}"
        aria-label="A new couple, {grade.name}, {bed.name} size"
        on.click={
          meet_new_couple(grade, bed)
          on.open()
        }
      >
        {grade.label}
      </button>
    }
  </div>
}

view Card(id: WeddingId, children: view(), on.open) {
  is_joined = shelf.was_joined(id)

  <a
    class="couple"
    href={link_to(id)}
    aria-current={if address.arrival == :here and id == game.wedding.id { "page" }}
    on.click={on.open()}
  >
    children()
    <small class.joined={is_joined}>
      if is_joined { "Joined" } else if shelf.was_begun(id) { "Begun" } else { "Waiting" }
    </small>
  </a>
}

// Shows the two charts apart, as they were given, until the player has joined them.
view Snapshot(wedding: Wedding, is_joined: Bool) {
  puzzle = wedding.puzzle
  size = wedding.bed.length * block_size
  cloth = if is_joined { puzzle.answer.cloth } else { puzzle.pair.given() }
  x = if is_joined { puzzle.answer.overlap.across * block_size } else { size + block_size / 2 }
  y = if is_joined { puzzle.answer.overlap.down * block_size } else { 0 }

  <svg class="snapshot" viewBox="0 {min(y, 0)} {size + x} {size + y.abs()}" aria-hidden="true">
    <rect class="side-left" width={size} height={size}/>
    <rect class="side-right" x={x} y={y} width={size} height={size}/>
    <Patchwork chart={puzzle.pair.left} grid={cloth.left}/>
    <g transform="translate({x} {y})"><Patchwork chart={puzzle.pair.right} grid={cloth.right}/></g>
  </svg>
}

// Stands in for a new couple's charts, which take too long to invent for a picture. Each family has
// a frame with a block in it, and once they're joined, the frames share a heart.
view Emblem(seed: u32, is_joined: Bool) {
  size = 2 * block_size
  (x, y) = if is_joined { (block_size, block_size) } else { (size + block_size / 4, 0) }
  motifs = Motif.all

  <svg class="snapshot" viewBox="0 0 {size + x} {size + y}" aria-hidden="true">
    <rect class="side-left" width={size} height={size}/>
    <rect class="side-right" x={x} y={y} width={size} height={size}/>
    <Block motif={motifs[Int(seed) % motifs.size]}/>
    <g transform="translate({x + block_size} {y + block_size})">
      <Block motif={motifs[Int(seed) / motifs.size % motifs.size]}/>
    </g>
    if is_joined {
      <g transform="translate({x} {y})"><Block motif={:heart}/></g>
    }
  </svg>
}
