// A wedding is a puzzle with names and a story, which an address can name.
import random
import ./album { album }
import ./bed { Bed, map_for }
import ./grade { Grade }
import ./grid { Index }
import ./invent { invent }
import ./pair { Pair, Place, Side }
import ./puzzle { Puzzle, verify }

pub type AlbumPage = Int where 1 <= it <= album.size

// An older link has no grade, and the page no longer makes those.
pub type WeddingId = from_album(AlbumPage) | invented(Grade?, Bed, u32)

// Gives "3", "double-4821" or "tricky-double-7", for an address or a key of saved work.
pub fn WeddingId.key(self) -> Text {
  match self {
    :from_album(number) => "{number}"
    :invented(none, bed, seed) => "{bed.name}-{seed}"
    :invented(some(grade), bed, seed) => "{grade.name}-{bed.name}-{seed}"
  }
}

// Reads each of the three forms that `key` writes. The first word says which one it is.
pub fn WeddingId.parse(key: Str) -> WeddingId? {
  match key.cut('-') {
    (page, none) => :from_album(try AlbumPage.of(try page.to_int()))
    (word, some(rest)) if Bed.from_name(word) is some(bed) =>
      :invented(none, bed, try parse_seed(rest))
    (word, some(rest)) => {
      (bed, seed) = rest.cut('-')
      :invented(try Grade.from_name(word), try Bed.from_name(bed), try parse_seed(try seed))
    }
  }
}

fn parse_seed(text: Str) -> u32? { u32.of(try text.to_int()) }

pub fn WeddingId.next_in_album(self) -> WeddingId? {
  :from_album(number) = self else return none
  :from_album(try AlbumPage.of(number + 1))
}

pub data Person { name: Text, family: Text }

pub data Wedding {
  id: WeddingId,
  bed: Bed,
  left: Person,
  right: Person,
  story: Text,
  puzzle: Puzzle,
}

pub fn Wedding.family(self, side: Side) -> Str {
  if side == :left { @left.family } else { @right.family }
}

// Gives a name such as "Hale B3".
pub fn Wedding.name_of(self, place: Place) -> Text { "{@family(place.side)} {place.square.name()}" }

pub fn Wedding.row_name(self, side: Side, row: Index) -> Text { "{@family(side)} row {row + 1}" }

pub fn Wedding.title(self) -> Text { title_for((@left, @right)) }

pub fn title_for(couple: (Person, Person)) -> Text { "{couple.0.name} & {couple.1.name}" }

// An invented wedding can take a few seconds to make.
pub fn Wedding.new(id: WeddingId) -> Wedding {
  claim if id is :invented(some(grade), _, _) { result.puzzle.grade == grade }

  match id {
    :from_album(number) => album_wedding(number)
    :invented(grade, bed, seed) => invented_wedding(grade, bed, seed)
  }
}

fn album_wedding(number: AlbumPage) -> Wedding {
  entry = album[number - 1]
  pair = Pair { left: entry.left, right: entry.right, overlaps: map_for(entry.bed) }
  Wedding {
    id: :from_album(number),
    bed: entry.bed,
    left: person_called(entry.couple.0),
    right: person_called(entry.couple.1),
    story: entry.story,
    puzzle: verify(pair) else panic("a test verifies every wedding of the album"),
  }
}

fn person_called(full_name: Str) -> Person {
  (name, some(family)) = full_name.cut(' ') else panic("a name has two parts")
  Person { name, family }
}

const names = "Amara Ben Cleo Dev Esme Finn Greta Hugo Ines Jude Kai Lena Milo Nell Omar Pia Ravi Sana Tom Vera Yuki Zara"

const families = "Archer Bauer Costa Dunn Eze Frost Gill Holm Ito Khan Lind Mori Nolan Osei Park Rao Silva Vega Webb Young"

// Unlike their charts, a new couple's names take no time to invent.
pub fn invented_couple(seed: u32) -> (Person, Person) {
  var rng = random.new(seed)
  first = rng.sample(names.words().list(), 2)
  last = rng.sample(families.words().list(), 2)
  (Person { name: first[0], family: last[0] }, Person { name: first[1], family: last[1] })
}

fn invented_wedding(grade: Grade?, bed: Bed, seed: u32) -> Wedding {
  (left, right) = invented_couple(seed)
  Wedding {
    id: :invented(grade, bed, seed),
    bed,
    left,
    right,
    story: "A new couple has knocked at the door, with two old charts and very little time.",
    puzzle: invent(grade, bed, seed),
  }
}
