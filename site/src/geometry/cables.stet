// A wire as the drawings' sphere meets it. rules/wires.stet compares a wire's three forms.
import ../rules/metres { to_float }
import ../rules/plans { Plan }
import ./segments { Segment, segment_of }

pub data Cable { name: Text, segment: Segment, height: F64 }

// The wires that hold the sphere off.
pub fn counted(plan: Plan) -> List<Cable> {
  plan.counted_wires().map(wire => {
    Cable { name: wire.name, segment: segment_of(plan, wire), height: to_float(wire.level()) }
  })
}
