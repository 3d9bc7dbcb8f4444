// The names in the section.
import ../geometry/labels { Fit, Wish }
import ../geometry/sections { Crossed }
import ../geometry/shapes { Rectangle, box_around }
import ../geometry/vector { Vector }
import ../rules/pieces { Id, Piece }
import ../state/editing
import ../state/work
import ./section_layout as layout {
  Met, body_of, distance_off, is_off_line, middle_of, pixel, tip_of,
}

// The scales are to the left of these bounds and below them.
live bounds = Rectangle {
  west: layout.left - 2.0,
  north: 0.0,
  east: layout.size.x,
  south: layout.ground,
}

live end_names = [0.0, work.cut.length].map(it => {
  box_around(Vector { x: pixel(it, 0.0).x, y: 12.0 }, labels.size_of("A"))
})

live wishes = layout.wires.map(it => wish_for_wire(it))
  + layout.crossed.sorted_by(it => it.is_protected).map(it => wish_for_item(it))
  + layout.masts.sorted_by(it => distance_off(it)).map(it => wish_for_mast(it))

live placed = labels.arrange(@wishes, editing.selected_id, (id, box) => fit(id, box))

// A label can be written on its own item if that has room, even in front of another.
fn fit(id: Id, box: Rectangle) -> Fit {
  if not @bounds.holds(box) or @end_names.any(it => it.overlaps(box)) { return :barred }
  if layout.wires.any(it => box_around(middle_of(it), Vector { x: 6.0, y: 6.0 }).overlaps(box)) {
    return :hiding
  }

  if layout.crossed.any(it => it.item.id == id and body_of(it).grown(3.0).holds(box)) {
    return :clear
  }

  if layout.crossed.any(it => body_of(it).overlaps(box)) { :hiding } else { :clear }
}

fn near(at: Vector, text: Vector) -> List<Rectangle> {
  labels.beside(box_around(at, Vector { x: 4.0, y: 1.0 }), text, [:north, :east, :west])
}

fn wish_for_wire(met: Met) -> Wish {
  labels.wish(met.id, met.wire.name, "", text => near(middle_of(met) - Vector { y: 1.0 }, text))
}

fn wish_for_item(crossing: Crossed) -> Wish {
  body = body_of(crossing)
  inside = Vector { x: body.middle().x, y: min(body.north + 12.0, layout.ground - 7.0) }
  labels.wish(crossing.item.id, crossing.item.name, "", text => {
    [box_around(inside, text)] + labels.beside(body.grown(1.0), text, [:north, :east, :west])
  })
}

fn wish_for_mast(mast: Piece) -> Wish {
  labels.wish(mast.id, mast.name, offset_of(mast), text => near(tip_of(mast), text))
}

fn offset_of(mast: Piece) -> Text {
  if is_off_line(mast) { " ({distance_off(mast).to_fixed(0)} m off the line)" } else { "" }
}

pub view SectionLabels() {
  <g class="labels">
    for mast in layout.masts {
      <Caption
        id={mast.id}
        name={mast.name}
        detail={offset_of(mast)}
        class="pole"
        class.beyond={is_off_line(mast)}
      />
    }
    for crossing in layout.crossed key crossing.item.id {
      <Caption
        id={crossing.item.id}
        name={crossing.item.name}
        class="item"
        class.exposed={not crossing.is_protected}
      />
    }
    for met in layout.wires {
      <Caption id={met.id} name={met.wire.name} class="wire-mark"/>
    }
  </g>
}

view Caption(id: Id, name: Str, detail: Str = "", ...g) {
  place = @placed.get(id) else return

  <g ...>
    <text x={place.box.middle().x} y={place.box.middle().y}>
      <tspan class="name">{name}</tspan>
      if not place.is_brief { {detail} }
    </text>
  </g>
}
