// The order in which the 3D view draws its pieces, so that each hides those that are behind it.
import ../rules/pieces { Piece }
import ./orbit { Eye }
import ./shapes { Rectangle, outline }
import ./vector { Vector, centre_of }

// A piece's footprint, and the pixels from left to right that it takes up.
data Layer { piece: Piece, box: Rectangle, left: F64, right: F64 }

fn Layer.new(piece: Piece, eye: Eye) -> Layer {
  box = outline(piece)
  across = box.corners().map(corner => eye.pixel(corner, 0.0).x).sorted()
  Layer { piece, box, left: across[0], right: across[3] }
}

// A line of sight crosses both footprints, and meets the other's first. Of two items that cross,
// the lower is behind.
fn Layer.is_behind(self, other: Layer, to_viewer: Vector) -> Bool {
  if @right <= other.left or other.right <= @left { return false }
  if @box.overlaps(other.box) { return @piece.height < other.piece.height }
  (to_viewer.x > 0.0 and @box.east <= other.box.west)
    or (to_viewer.x < 0.0 and @box.west >= other.box.east)
    or (to_viewer.y > 0.0 and @box.south <= other.box.north)
    or (to_viewer.y < 0.0 and @box.north >= other.box.south)
}

// Centres alone won't do, since a long item's can be nearer than a mast that's in front of its far
// end. They only settle the order where the footprints don't.
pub fn far_to_near(standing: [Piece], eye: Eye) -> List<Piece> {
  layers = standing.sorted_by(it => eye.nearness(centre_of(it))).map(it => Layer(it, eye))
  var is_taken = List.filled(layers.size, false), order = List<Piece>()
  for i in 0..layers.size {
    add_layer(i, layers, eye.to_viewer(), edit is_taken, edit order)
  }

  order
}

// Adds whatever is behind the layer, and then the layer. It's marked first, since items that cross
// can make a ring in which each is behind the next.
fn add_layer(
  at: Int,
  layers: [Layer],
  to_viewer: Vector,
  edit is_taken: List<Bool>,
  edit order: List<Piece>,
) {
  if is_taken[at] { return }
  is_taken[at] = true
  for i, layer in layers {
    if layer.is_behind(layers[at], to_viewer) {
      add_layer(i, layers, to_viewer, edit is_taken, edit order)
    }
  }

  order.push(layers[at].piece)
}
