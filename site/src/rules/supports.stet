// Whatever holds the sphere off, and can be raised to hold it further.
import ./pieces { Height, Id, Piece }
import ./wires { Wire }

pub type Support = mast(Piece) | wire(Wire)

pub fn Support.id(self) -> Id {
  match self {
    :mast(mast) => mast.id
    :wire(wire) => wire.id
  }
}

pub fn Support.name(self) -> Text {
  match self {
    :mast(mast) => mast.name
    :wire(wire) => wire.name
  }
}

pub fn Support.height(self) -> Height {
  match self {
    :mast(mast) => mast.height
    :wire(wire) => wire.height
  }
}

// Whether this mast has to be at least as high as the support.
pub fn Support.stands_on(self, id: Id) -> Bool {
  match self {
    :mast(mast) => mast.id == id
    :wire(wire) => wire.hangs_from(id)
  }
}
