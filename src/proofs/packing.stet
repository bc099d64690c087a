// Why `pack` finds the best selection. After each item, each of its lists is a frontier: every plan
// in it is a real selection, and every real selection is matched by one of its plans.
part of packing

spec fn picks_of(trail: Trail) -> [Size] {
  match trail {
    :start => []
    :took(at, earlier) => picks_of(earlier) + [at]
  }
}

// The section rule, for the sections numbered below `limit`.
spec fn covers(items: [Item], budget: Int, picks: [Size], limit: Int) -> Bool {
  every item in items {
    if item.words <= budget and item.section < limit { represents(items, picks, item.section) }
  }
}

// A selection from the first `count` items that keeps the rules so far.
spec fn is_partial(items: [Item], budget: Int, picks: [Size], count: Int, limit: Int) -> Bool {
  is_selection(picks, count)
    and total_words(items, picks) <= budget
    and has_required(items, picks, count)
    and covers(items, budget, picks, limit)
}

spec fn is_real(items: [Item], budget: Int, plan: Plan, count: Int, limit: Int) -> Bool {
  picks = picks_of(plan.trail)
  is_partial(items, budget, picks, count, limit)
    and plan.words == total_words(items, picks)
    and plan.score == total_score(items, picks)
}

spec fn reaches(plans: [Plan], words: Int, score: Int) -> Bool {
  any plan in plans { plan.words <= words and plan.score >= score }
}

spec fn matches(items: [Item], plans: [Plan], picks: [Size]) -> Bool {
  reaches(plans, total_words(items, picks), total_score(items, picks))
}

spec fn is_frontier(items: [Item], budget: Int, plans: [Plan], count: Int, limit: Int) -> Bool {
  (every plan in plans { is_real(items, budget, plan, count, limit) }) and every rival: List<Size> {
    if is_partial(items, budget, rival, count, limit) { matches(items, plans, rival) }
  }
}

// No item that fits and has been seen is in a later section, and no unseen one is in an earlier
// one.
spec fn is_current_section(items: [Item], budget: Int, count: Int, section: Int) -> Bool {
  section >= -1 and every at, item in items {
    if at >= count {
      item.section >= section
    } else {
      item.words > budget or item.section <= section
    }
  }
}

spec fn extends(longer: Plan, plan: Plan, at: Size, item: Item) -> Bool {
  longer.words == plan.words + item.words
    and longer.score == plan.score + item.score
    and picks_of(longer.trail) == picks_of(plan.trail) + [at]
}

spec fn is_extension(taken: [Plan], plans: [Plan], at: Size, item: Item, budget: Int) -> Bool {
  (every longer in taken {
    longer.words <= budget and any plan in plans { extends(longer, plan, at, item) }
  })
    and every plan in plans {
      if plan.words + item.words <= budget {
        reaches(taken, plan.words + item.words, plan.score + item.score)
      }
    }
}

spec fn is_merger(merged: [Plan], first: [Plan], second: [Plan]) -> Bool {
  (every plan in merged { first.has(plan) or second.has(plan) })
    and (every plan in first { reaches(merged, plan.words, plan.score) })
    and (every plan in second { reaches(merged, plan.words, plan.score) })
}

// No selection represents the new section yet, and no section between the two needs a place.
proof fn starting_section(items: [Item], budget: Size, complete: [Plan], at: Size, section: Int) {
  require at < items.size and items[at].words <= budget and items[at].section > section
  require is_current_section(items, budget, at, section)
  require is_current_section(items, budget, at, items[at].section)
  require is_frontier(items, budget, complete, at, section + 1)

  claim is_frontier(items, budget, complete, at, items[at].section)
  claim is_frontier(items, budget, [], at, items[at].section + 1)
}

proof fn extension_is_real(
  items: [Item],
  budget: Size,
  at: Size,
  plan: Plan,
  longer: Plan,
  limit: Int,
) {
  require at < items.size and limit <= items[at].section + 1
  require is_real(items, budget, plan, at, items[at].section)
  require extends(longer, plan, at, items[at]) and longer.words <= budget

  claim is_real(items, budget, longer, at + 1, limit)
}

// Without the newest item, a selection still represents the earlier sections.
proof fn dropping_last(items: [Item], budget: Size, at: Size, rival: [Size], limit: Int) {
  require at < items.size and limit >= items[at].section
  require is_partial(items, budget, rival, at + 1, limit) and not is_selection(rival, at)

  claim rival.size > 0 and is_partial(items, budget, rival[..rival.size - 1], at, items[at].section)
  claim total_words(items, rival) == total_words(items, rival[..rival.size - 1]) + items[at].words
  claim total_score(items, rival) == total_score(items, rival[..rival.size - 1]) + items[at].score
}

// Every rival ends with a required item, so the plans that took it are enough.
proof fn requiring_item(
  items: [Item],
  budget: Size,
  at: Size,
  open: [Plan],
  taken: [Plan],
  limit: Int,
) {
  require at < items.size
    and items[at].is_required
    and items[at].section <= limit <= items[at].section + 1
  require is_frontier(items, budget, open, at, items[at].section)
  require is_extension(taken, open, at, items[at], budget)

  claim is_frontier(items, budget, taken, at + 1, limit)

  prove every longer in taken { is_real(items, budget, longer, at + 1, limit) } by {
    if open.first_where(plan => extends(longer, plan, at, items[at])) is some(plan) {
      extension_is_real(items, budget, at, plan, longer, limit)
    }
  }

  prove every rival: List<Size> {
    if is_partial(items, budget, rival, at + 1, limit) { matches(items, taken, rival) }
  }
}

proof fn adding_item(
  items: [Item],
  budget: Size,
  at: Size,
  open: [Plan],
  taken: [Plan],
  before: [Plan],
  after: [Plan],
  limit: Int,
) {
  require at < items.size and items[at].section <= limit <= items[at].section + 1
  require is_frontier(items, budget, open, at, items[at].section)
  require not items[at].is_required and is_frontier(items, budget, before, at, limit)
  require is_extension(taken, open, at, items[at], budget) and is_merger(after, before, taken)

  claim is_frontier(items, budget, after, at + 1, limit)

  prove every longer in taken { is_real(items, budget, longer, at + 1, limit) } by {
    if open.first_where(plan => extends(longer, plan, at, items[at])) is some(plan) {
      extension_is_real(items, budget, at, plan, longer, limit)
    }
  }

  prove every rival: List<Size> {
    if is_partial(items, budget, rival, at + 1, limit) { matches(items, after, rival) }
  } by {
    if is_selection(rival, at) {
      // A rival without the new item was matched already.
      prove matches(items, before, rival)
    } else {
      // The rival ends with the new item.
      dropping_last(items, budget, at, rival, limit)

      // The rest of it was matched by an open plan, which has now taken the item too.
      prove matches(items, taken, rival)
    }
  }
}
