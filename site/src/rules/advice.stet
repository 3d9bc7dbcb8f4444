// What could be done about exposed items, as it's seen from a mast or a wire, or from one item.
import ./findings { assess }
import ./lowering { helps_if_lowered, refixed, split_by_lowering, wires_to_lower }
import ./metres { Metres }
import ./outcomes { exposed_items }
import ./pieces { Height, Piece }
import ./plans { Plan, protects, stays_protected }
import ./raising { Remedy, can_cover, can_go_to, covers, is_in_order, is_least, raised, remedies }
import ./supports { Support }
import ./wires { Wire }

part proofs/harms

// What one support can do for some items. `increase` is the least that covers all of the `possible`
// at once. No increase covers the rest, but a wire would cover those in `if_lowered` at the radius.
pub data Advice {
  possible: List<Remedy>,
  if_lowered: List<Piece>,
  beyond: List<Piece>,
  increase: Metres?,
}

pub fn advise_support(plan: Plan, support: Support, items: [Piece]) -> Advice {
  require plan.has(support)

  // Each item is in one of the lists.
  claim result.possible.size + result.if_lowered.size + result.beyond.size == items.size
  claim every item in items {
    result.beyond.has(item)
      or result.if_lowered.has(item)
      or result.possible.any(it => it.item == item)
  }

  claim every item in result.beyond {
    items.has(item)
      and not can_cover(plan, support, item)
      and not helps_if_lowered(plan, support, item)
  }

  claim every item in result.if_lowered {
    items.has(item) and helps_if_lowered(plan, support, item)
  }

  claim every remedy in result.possible {
    remedy.support == support
      and items.has(remedy.item)
      and remedy.height is not none
      and is_least(plan, remedy)
  }

  claim is_in_order(result.possible)

  // The increase covers every item that the support can, and no smaller one does.
  claim (result.increase is none) == result.possible.is_empty()
  claim if result.increase is some(increase) {
    0 <= increase.units <= plan.ceiling(support).units - support.height().units
      and every height: Height {
        if can_go_to(plan, support, height) {
          (height.units >= support.height().units + increase.units)
            == every remedy in result.possible { covers(plan, support, height, remedy.item) }
        }
      }
  }

  all = remedies(plan, [support], items)
  possible = all.filter(remedy => remedy.height is not none)
  rest = all.filter(remedy => remedy.height is none).map(remedy => remedy.item)
  (if_lowered, beyond) = split_by_lowering(plan, support, rest)
  prove all.count(it => it.height is not none) + all.count(it => it.height is none) == all.size
  prove every remedy in all { remedy.support == support and is_least(plan, remedy) }
  prove every remedy in all {
    if remedy.height is none { not can_cover(plan, support, remedy.item) }
  }

  Advice { increase: possible.last()?.increase(), possible, if_lowered, beyond }
}

// The masts and wires that could cover the item, with the smallest increase first, and masts first
// on a tie.
pub fn advise_item(plan: Plan, item: Piece) -> List<Remedy> {
  claim every remedy in result {
    plan.has(remedy.support)
      and remedy.item == item
      and remedy.height is not none
      and is_least(plan, remedy)
  }

  claim every support: Support {
    if can_cover(plan, support, item) { result.any(remedy => remedy.support == support) }
  }

  claim is_in_order(result)

  remedies(plan, plan.supports(), [item]).filter(remedy => remedy.height is not none)
}
