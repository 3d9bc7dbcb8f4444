// Finds room for a drawing's labels, and leaves out those that there's none for. It's all in
// pixels.
import ../rules/pieces { Id }
import ./shapes { Rectangle, box_around }
import ./vector { Vector }

const line_height = 13.0
const gap = 3.0

// A label that's `brief` has just the piece's name.
pub data Place { box: Rectangle, is_brief: Bool = false }

// Where a piece's label could go, best first.
pub data Wish { id: Id, places: List<Place> }

// What a label would do to the drawing. It's `barred` from the scales, and from outside the frame.
pub type Fit = clear | tolerable | hiding | barred

pub type Side = north | south | east | west

// A little more than the text takes up in the usual fonts.
pub fn size_of(text: Str) -> Vector {
  var width = 2.0
  for character in text.chars { width += width_of(character) }
  Vector { x: width, y: line_height }
}

table width_of(character: Char) -> F64 {
  ' ' or '.' or 'i' or 'l' or 'I'        => 3.6
  't' or 'f' or 'r' or '(' or ')'        => 4.8
  'M' or 'W' or 'm' or 'w' or '@' or '%' => 11.0
  'A'..='Z' or '&'                       => 8.6
  '!'..='~'                              => 6.8
  else                                   => 13.0
}

// Each place for the full text comes before any for the name alone.
pub fn wish(id: Id, name: Str, detail: Str, boxes: fn(Vector) -> List<Rectangle>) -> Wish {
  var places = boxes(size_of("{name}{detail}")).map(box => Place { box })
  if not detail.is_empty() {
    places.append(boxes(size_of(name)).map(box => Place { box, is_brief: true }))
  }

  Wish { id, places }
}

pub fn beside(thing: Rectangle, size: Vector, sides: [Side]) -> List<Rectangle> {
  reach = (thing.size() + size) / 2.0 + Vector { x: gap, y: gap }
  sides.map(side => {
    offset = match side {
      :north => Vector { y: -reach.y }
      :south => Vector { y: reach.y }
      :east => Vector { x: reach.x }
      :west => Vector { x: -reach.x }
    }

    box_around(thing.middle() + offset, size)
  })
}

// On either side of a line, from its middle outward.
pub fn alongside(from: Vector, to: Vector, size: Vector) -> List<Rectangle> {
  left = (from - to).quarter_turned() / (to - from).length()
  offset = left * ((left.x.abs() * size.x + left.y.abs() * size.y) / 2.0 + gap)
  [0.5, 0.35, 0.65, 0.2, 0.8].flat_map(share => {
    at = from + (to - from) * share
    [box_around(at + offset, size), box_around(at - offset, size)]
  })
}

// The earlier wishes have first pick, but the selected piece comes before them all, and always gets
// a place.
pub fn arrange(wishes: [Wish], selected: Id?, fit: fn(Id, Rectangle) -> Fit) -> Map<Id, Place> {
  var placed = Map<Id, Place>()
  for wanted in wishes.sorted_by(it => it.id != selected) {
    free =
      wanted.places.filter(place => not placed.any((_, other) => other.box.overlaps(place.box)))
    judged = free.map(place => (place, Int(fit(wanted.id, place.box))))
    limit = Int(Fit.tolerable)
    (best, harm) =
      judged.min_by(((place, rank)) => (max(rank, limit), place.is_brief, rank)) else continue
    if harm <= limit or wanted.id == selected { placed[wanted.id] = best }
  }

  placed
}

pub fn boxes(placed: Map<Id, Place>) -> List<Rectangle> { placed.values().map(place => place.box) }
