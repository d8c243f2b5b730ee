// What the player has done to a pair of charts, and what shows as a result.
import json { Json }
import ./board { Board }
import ./grid { Motif }
import ./pair { Cloth, Overlap, Pair, Place, Quilt }
import ./puzzle { Puzzle, same_quilt_solves }

// The player's note that a motif can't go on a square.
pub data Chalk { place: Place, motif: Motif }

// A motif is stored only on the chart where it was sewn. What the pins carry across is worked out
// afresh, so pinning the wrong overlap leaves nothing behind once it's unpinned.
pub data Work { sewn: Cloth = Cloth {}, crossed: List<Overlap> = [], chalk: List<Chalk> = [] }
pub Work is Json

pub fn Work.open(self, pair: Pair) -> List<Overlap> {
  claim every overlap: Overlap {
    result.has(overlap) == (pair.overlaps.has(overlap) and not @crossed.has(overlap))
  }

  pair.overlaps.filter(overlap => not @crossed.has(overlap))
}

// The square that this one is pinned to, if a single overlap is left.
pub fn Work.twin(self, pair: Pair, place: Place) -> Place? {
  [only] = @open(pair) else return none
  pair.twin(only, place)
}

fn given(pair: Pair, place: Place) -> Motif? { pair.chart(place.side).given.at(place.square) }

// The motif that was given or sewn on this chart, leaving out what the pins carry across.
pub fn Work.own(self, pair: Pair, place: Place) -> Motif? {
  if given(pair, place) is some(motif) { motif } else { @sewn.at(place) }
}

pub fn Work.shown(self, pair: Pair, place: Place) -> Motif? {
  // Nothing that the player does can hide a square that a family gave.
  claim if pair.given().at(place) is some(motif) { result == motif }

  // Once the charts are unpinned, each shows only what was given or sewn on it.
  claim if @open(pair).size != 1 and pair.given().at(place) is none { result == @sewn.at(place) }

  if @own(pair, place) is some(motif) { return motif }
  @own(pair, try @twin(pair, place))
}

// Whether a family gave this square, or the one that it's pinned to.
pub fn Work.is_given(self, pair: Pair, place: Place) -> Bool {
  given(pair, place) is not none
    or (@sewn.at(place) is none
      and @twin(pair, place) is some(twin)
      and given(pair, twin) is not none)
}

pub fn Work.board(self, pair: Pair) -> Board {
  claim identical(result.pair, pair) and result.open == @open(pair)
  claim every place: Place {
    if pair.has(place) { result.cloth.at(place) == @shown(pair, place) }
  }

  var cloth = Cloth {}
  for place in pair.places() { cloth.put(place, @shown(pair, place)) }
  Board { pair, cloth, open: @open(pair) }
}

// Sews a motif on a square, or unpicks the square if `motif` is none.
pub fn Work.sew(edit self, pair: Pair, place: Place, motif: Motif?) {
  spec twin = (old self).twin(pair, place)
  spec is_free =
    given(pair, place) is none and (twin is not some(other) or given(pair, other) is none)
  claim if is_free and motif is not none { @shown(pair, place) == motif }

  // Unpicking empties the square. If it clashed with its twin, the twin's motif shows in its place.
  claim if is_free and motif is none {
    if twin is some(other) and (old self).shown(pair, other) != (old self).shown(pair, place) {
      @shown(pair, place) == (old self).shown(pair, other)
    } else {
      @shown(pair, place) is none
    }
  }

  // Squares that are pinned together end up the same, and no other square changes.
  claim if twin is some(other) and given(pair, place) is none {
    @shown(pair, other) == @shown(pair, place)
  }

  claim every other: Place {
    other == place or twin == other or @shown(pair, other) == (old self).shown(pair, other)
  }

  // Nothing is stored on the twin, where it would outlast the pins.
  claim every other: Place {
    other == place
      or @sewn.at(other) == (old self).sewn.at(other)
      or (twin == other and @sewn.at(other) is none)
  }

  // What was sewn on the twin stays, unless it's the motif that's unpicked or another goes over it.
  claim if twin is some(other) and (old self).sewn.at(other) is some(theirs) {
    is_unpicked = motif is none and (old self).shown(pair, place) == theirs
    is_sewn_over = motif is some(mine) and mine != theirs
    @sewn.at(other) == theirs or is_unpicked or is_sewn_over
  }

  claim identical(self, Work { ..old self, sewn: @sewn })

  if given(pair, place) is not none { return }
  there = @shown(pair, place)
  @sewn.put(place, motif)
  other = @twin(pair, place) else return
  if given(pair, other) is not none { return @sewn.put(place, none) }
  is_in_the_way = if motif is none { @sewn.at(other) == there } else { @sewn.at(other) != motif }
  if is_in_the_way { @sewn.put(other, none) }
}

// The pins carry chalk across too.
pub fn Work.is_chalked(self, pair: Pair, place: Place, motif: Motif) -> Bool {
  claim result
    == (@chalk.has(Chalk { place, motif })
      or (@twin(pair, place) is some(other) and @chalk.has(Chalk { place: other, motif })))

  twin = @twin(pair, place)
  @chalk.any(mark => mark.motif == motif and (mark.place == place or twin == mark.place))
}

pub proof fn twins_share_chalk(work: Work, pair: Pair, place: Place, motif: Motif) {
  claim if work.twin(pair, place) is some(twin) {
    work.is_chalked(pair, twin, motif) == work.is_chalked(pair, place, motif)
  }
}

// Whether these are one square of the quilt, as the charts are pinned now.
spec fn Work.is_same_square(self, pair: Pair, place: Place, other: Place) -> Bool {
  other == place or @twin(pair, place) == other
}

pub fn Work.rub_out(edit self, pair: Pair, place: Place, motifs: [Motif]) {
  // Those marks go from both charts, and every other mark stays.
  claim every other: Place, motif: Motif {
    is_meant = motifs.has(motif) and @is_same_square(pair, place, other)
    @is_chalked(pair, other, motif) == ((old self).is_chalked(pair, other, motif) and not is_meant)
  }

  claim identical(self, Work { ..old self, chalk: @chalk })

  twin = @twin(pair, place)
  @chalk.retain(
    mark => not (motifs.has(mark.motif) and (mark.place == place or twin == mark.place))
  )
}

pub fn Work.toggle_chalk(edit self, pair: Pair, place: Place, motif: Motif) {
  // Only an empty square takes chalk. There, this one mark comes or goes, on both charts.
  spec is_empty = (old self).shown(pair, place) is none
  claim every other: Place, ruled_out: Motif {
    is_meant = is_empty and ruled_out == motif and @is_same_square(pair, place, other)
    (@is_chalked(pair, other, ruled_out) != (old self).is_chalked(pair, other, ruled_out))
      == is_meant
  }

  claim identical(self, Work { ..old self, chalk: @chalk })

  if @shown(pair, place) is not none { return }
  if @is_chalked(pair, place, motif) {
    @rub_out(pair, place, [motif])
  } else {
    @chalk.push(Chalk { place, motif })
  }
}

// Returns false, and leaves it open, if this is the last overlap.
pub fn Work.cross_off(edit self, pair: Pair, overlap: Overlap) -> Bool {
  claim result == any other in pair.overlaps { other != overlap and not old @crossed.has(other) }
  claim if result {
    @crossed.has(overlap) and not @open(pair).is_empty()
  } else {
    identical(self, old self)
  }

  claim differs_only_at(overlap, self, old self)

  if @open(pair).all(other => other == overlap) { return false }
  if not @crossed.has(overlap) { @crossed.push(overlap) }
  true
}

pub fn Work.reopen(edit self, overlap: Overlap) {
  claim not @crossed.has(overlap)
  claim differs_only_at(overlap, self, old self)

  @crossed.retain(other => other != overlap)
}

// The sewing, the chalk and the rest of the map are the same in both.
spec fn differs_only_at(overlap: Overlap, a: Work, b: Work) -> Bool {
  identical(a, Work { ..b, crossed: a.crossed }) and every other: Overlap {
    other == overlap or a.crossed.has(other) == b.crossed.has(other)
  }
}

// Whether the charts are pinned at the answer's overlap, and every square shows the answer's motif.
pub spec fn Work.shows_answer(self, puzzle: Puzzle) -> Bool {
  @open(puzzle.pair) == [puzzle.answer.overlap] and every place: Place {
    if puzzle.pair.has(place) { @shown(puzzle.pair, place) == puzzle.answer.cloth.at(place) }
  }
}

pub fn Work.is_finished(self, puzzle: Puzzle) -> Bool {
  claim result == @shows_answer(puzzle)

  board = @board(puzzle.pair)
  overlap = board.pinned() else return false
  quilt = Quilt { cloth: board.cloth, overlap }
  proof same_quilt_solves(puzzle.pair, quilt, puzzle.answer)
  puzzle.pair.is_solved_by(quilt)
}
