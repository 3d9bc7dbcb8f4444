// If a height covers an item, so does each higher one, up to the support's ceiling.
part of raising

// This is why one trial settles every height above it, or every height below it.
proof fn higher_covers_too(plan: Plan, support: Support, height: Height, item: Piece) {
  require can_go_to(plan, support, height)
  claim every other: Height {
    if height <= other <= plan.ceiling(support) and covers(plan, support, height, item) {
      covers(plan, support, other, item)
    }
  } by {
    stays_protected(raised(plan, support, height), raised(plan, support, other), item)
  }

  claim every other: Height {
    if other <= height and covers(plan, support, other, item) {
      covers(plan, support, height, item)
    }
  } by {
    stays_protected(raised(plan, support, other), raised(plan, support, height), item)
  }
}
