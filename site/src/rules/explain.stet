// Puts a hint into words, with every reason that's needed to believe it.
import ./advice { describe_clash, motif_at }
import ./board { Board, Obstacle }
import ./chart { Count }
import ./deduce { Flaw, Reason }
import ./grid { Motif }
import ./hint { Hint, find_hint }
import ./pair { Overlap, Place, Side }
import ./wedding { Wedding }
import ./work { Work }

// `focus` has the squares to light up.
pub data Explanation { headline: Text, reasons: List<Text> = [], focus: List<Place> = [] }

pub fn explain(wedding: Wedding, board: Board, hint: Hint) -> Explanation {
  teller = Teller { wedding, board }
  match hint {
    :wrong_cross(_) => Explanation {
      headline: "One of the overlaps that you crossed off is still possible.",
    }
    :wrong_square(place) => Explanation {
      headline: "The quilt can’t be finished with {motif_at(wedding, board, place)}.",
      focus: [place],
    }
    :wrong_chalk(place, motif) => Explanation {
      headline: "Your chalk rules out a {motif.name} at {wedding.name_of(place)}, but one can go there.",
      focus: [place],
    }
    :step(:sew(place, motif, reason)) => teller.sewing(place, motif, reason)
    :step(:cross_off(overlap, flaw)) => teller.flaw(overlap, flaw)
  }
}

type Teller { wedding: read Wedding, board: read Board }

fn Teller.sewing(self, place: Place, motif: Motif, reason: Reason) -> Explanation {
  verdict = "{@wedding.name_of(place)} has to be a {motif.name}"
  (headline, reasons) = match reason {
    :nothing_else_fits => ("{verdict}.", @other_motifs(@board.pinned(), place))
    :row_needs(count) => (
      "{verdict}, for its row to reach {count.amount()}.",
      @other_squares(@board.pinned(), place.side, count),
    )
  }

  Explanation { headline, reasons, focus: [place] }
}

fn Teller.flaw(self, overlap: Overlap, flaw: Flaw) -> Explanation {
  match flaw {
    :clash(place) | :nothing_fits(place) => @bad_twins(overlap, place)
    :too_many(side, count) => Explanation {
      headline: "{@wedding.row_name(side, count.row)} takes {count.amount()}, but this overlap would give it {@board.fewest(overlap, side, count)}.",
      focus: @board.pair.row(side, count.row),
    }
    :too_few(side, count) => Explanation {
      headline: "This overlap would leave {@wedding.row_name(side, count.row)} no room for {count.amount()}.",
      reasons: @other_squares(overlap, side, count),
      focus: @board.pair.row(side, count.row),
    }
  }
}

fn Teller.bad_twins(self, overlap: Overlap, place: Place) -> Explanation {
  twin = @board.twin(overlap, place) else panic("a flaw is in the patch")
  match (@board.cloth.at(place), @board.cloth.at(twin)) {
    (some(_), some(_)) => Explanation {
      headline: describe_clash(@wedding, @board, overlap, place),
      focus: [place, twin],
    }
    (some(motif), none) => @bad_carry(motif, place, twin)
    (none, some(motif)) => @bad_carry(motif, twin, place)
    (none, none) => Explanation {
      headline: "This overlap lays {@wedding.name_of(twin)} on {@wedding.name_of(place)}, and no motif suits both.",
      reasons: @other_motifs(overlap, place),
      focus: [place, twin],
    }
  }
}

fn Teller.bad_carry(self, motif: Motif, from: Place, to: Place) -> Explanation {
  Explanation {
    headline: "This overlap would carry {motif_at(@wedding, @board, from)} to {@wedding.name_of(to)}.",
    reasons: ["But {@why_not(none, to, motif)}."],
    focus: [from, to],
  }
}

fn Teller.other_motifs(self, overlap: Overlap?, place: Place) -> List<Text> {
  Motif.all
    .filter(motif => not @board.fits(overlap, place, motif))
    .map(motif => "Not a {motif.name}: {@why_not(overlap, place, motif)}.")
}

fn Teller.other_squares(self, overlap: Overlap?, side: Side, count: Count) -> List<Text> {
  @board.blocked(overlap, side, count)
    .map(place => "Not at {place.square.name()}: {@why_not(overlap, place, count.motif)}.")
}

fn Teller.why_not(self, overlap: Overlap?, place: Place, motif: Motif) -> Text {
  if @board.obstacle(place, motif) is some(own) { return @obstacle(place, motif, own) }
  twin = @board.twin(overlap, place) else panic("only a motif that doesn't fit is explained")
  theirs = @board.obstacle(twin, motif) else panic("only a motif that doesn't fit is explained")
  words = @obstacle(twin, motif, theirs)
  if theirs == :taken { words } else { "it’s also {@wedding.name_of(twin)}, and {words}" }
}

fn Teller.obstacle(self, place: Place, motif: Motif, obstacle: Obstacle) -> Text {
  row = @wedding.row_name(place.side, place.square.row)
  match obstacle {
    :taken => "{motif_at(@wedding, @board, place)} lies there"
    :beside(square) => {
      neighbor = motif_at(@wedding, @board, Place { side: place.side, square })
      "a {motif.name} can’t touch {neighbor}"
    }
    :row_has_enough => {
      has_one =
        @board.pair.row(place.side, place.square.row).any(it => @board.cloth.at(it) == motif)
      "{row} takes {if has_one { "no more" } else { "no" }} {motif.plural}"
    }
    :row_is_spoken_for => "{row} needs all its gaps to meet its counts"
  }
}

// The page doesn't call this. It has the prover show that no hint reaches one of the panics above.
pub fn hint_has_words(wedding: Wedding, work: Work) {
  claim never panics

  hint = find_hint(wedding.puzzle, work) else return
  _ = explain(wedding, work.board(wedding.puzzle.pair), hint)
}
