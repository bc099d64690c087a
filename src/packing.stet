// Chooses the items that are worth the most, within the budget, with every required item in and
// every section represented.
//
// This is the knapsack problem, and it's solved exactly. The search goes through the items once,
// keeping only the plans that no other plan matches in score with as few words. So it never keeps
// more plans than there are totals of words, or totals of scores, however large the budget is.

part proofs/packing

pub type Score = u32

// Items with the same `section` number belong to the same section.
pub data Item { section: Size, words: Size, score: Score, is_required: Bool = false }

// The positions of the items in a plan, from the last back to the first. Plans share their trails.
type Trail = start | took(Size, Frozen<Trail>)

// A selection from the items so far, with its totals.
type Plan { words: Size, score: Int, trail: Frozen<Trail> }

// The claims describe a selection by its items' positions. Ascending order rules out repeats.
pub spec fn is_selection(picks: [Size], count: Int) -> Bool {
  (every at in picks { at < count }) and (every k in 1..picks.size { picks[k - 1] < picks[k] })
}

pub spec fn total_words(items: [Item], picks: [Size]) -> Int {
  picks.sum(at => if at < items.size { items[at].words } else { 0 })
}

pub spec fn total_score(items: [Item], picks: [Size]) -> Int {
  picks.sum(at => if at < items.size { Int(items[at].score) } else { 0 })
}

pub spec fn represents(items: [Item], picks: [Size], section: Int) -> Bool {
  any at in picks { at < items.size and items[at].section == section }
}

// Each of the first `count` items is picked if it's required.
pub spec fn has_required(items: [Item], picks: [Size], count: Int) -> Bool {
  every at, item in items {
    if at < count and item.is_required { picks.has(at) }
  }
}

// The rules: the budget, the required items, and a place for each section with an item that fits
// alone.
pub spec fn is_allowed(items: [Item], budget: Int, picks: [Size]) -> Bool {
  is_selection(picks, items.size)
    and total_words(items, picks) <= budget
    and has_required(items, picks, items.size)
    and every item in items {
      if item.words <= budget { represents(items, picks, item.section) }
    }
}

// Returns the positions of the chosen items in ascending order, or none if the budget has no room
// for the required items and every section. The items have to be sorted by section.
pub fn pack(items: [Item], budget: Size) -> List<Size>? {
  require every at in 1..items.size { items[at - 1].section <= items[at].section }

  claim if result is some(picks) { is_allowed(items, budget, picks) }

  // It only gives up if no selection is allowed, and no allowed selection scores higher.
  claim every rival: List<Size> {
    if is_allowed(items, budget, rival) {
      result is some(picks) and total_score(items, picks) >= total_score(items, rival)
    }
  }

  // The plans in `open` represent every section before the current one, and those in `complete`
  // represent the current one as well.
  var open = List<Plan>()
  var complete: List<Plan> = [Plan { words: 0, score: 0, trail: Frozen.of(Trail.start) }]
  var section = -1
  for at, item in items {
    invariant is_current_section(items, budget, at, section)
    invariant section == -1 or is_frontier(items, budget, open, at, section)

    // After the last item, this one says that the best plan is in `complete`.
    invariant is_frontier(items, budget, complete, at, section + 1)

    if item.words > budget {
      if item.is_required { return none }
      continue
    }

    if item.section != section {
      proof starting_section(items, budget, complete, at, section)
      open = replace(edit complete, [])
      section = item.section
    }

    taken = with_item(open, at, item, budget)
    if item.is_required {
      // Only the plans that took it are left, and it represents their section.
      proof requiring_item(items, budget, at, open, taken, section)

      // So the same plans are the frontier for `complete` too.
      proof requiring_item(items, budget, at, open, taken, section + 1)
      open = taken
      complete = taken
      continue
    }

    spec earlier_open = open
    spec earlier_complete = complete
    open = merge(open, taken)
    complete = merge(complete, taken)
    proof adding_item(items, budget, at, earlier_open, taken, earlier_open, open, section)
    proof adding_item(
      items,
      budget,
      at,
      earlier_open,
      taken,
      earlier_complete,
      complete,
      section + 1,
    )
  }

  best = try complete.max_by(plan => plan.score)
  positions(best.trail)
}

// Adds the item to each plan that has room for it, and drops the other plans.
fn with_item(plans: [Plan], at: Size, item: Item, budget: Size) -> List<Plan> {
  claim is_extension(result, plans, at, item, budget)

  var longer = List<Plan>()
  for plan in plans {
    if plan.words + item.words <= budget {
      longer.push(Plan {
        words: plan.words + item.words,
        score: plan.score + item.score,
        trail: Frozen.of(Trail.took(at, plan.trail)),
      })
    }
  }

  longer
}

// Merges two lists that are in order of words, leaving out each plan that an earlier one is as good
// as. In a tie, the plan from `first` is kept.
fn merge(first: [Plan], second: [Plan]) -> List<Plan> {
  claim is_merger(result, first, second)

  var merged = List<Plan>(), i = 0, j = 0
  while i < first.size or j < second.size {
    invariant every k in 0..i { reaches(merged, first[k].words, first[k].score) }
    invariant every k in 0..j { reaches(merged, second[k].words, second[k].score) }

    if j == second.size or (i < first.size and not comes_before(second[j], first[i])) {
      keep_if_better(edit merged, first[i])
      i += 1
    } else {
      keep_if_better(edit merged, second[j])
      j += 1
    }
  }

  merged
}

fn comes_before(plan: Plan, other: Plan) -> Bool {
  plan.words < other.words or (plan.words == other.words and plan.score > other.score)
}

fn keep_if_better(edit plans: List<Plan>, plan: Plan) {
  if plans.last() is some(last) and last.words <= plan.words and last.score >= plan.score { return }
  plans.push(plan)
}

fn positions(trail: Frozen<Trail>) -> List<Size> {
  claim result == picks_of(trail)

  var found = List<Size>(), rest = trail
  while rest is :took(at, earlier) {
    invariant picks_of(rest) + found.reversed() == picks_of(trail)

    found.push(at)
    rest = earlier
  }

  found.reversed()
}

// Returns the smallest budget, from `budget` up, for which `pack` finds a selection. A larger
// budget can let in a section whose items were all too long, which then needs room too.
pub fn next_workable_budget(items: [Item], budget: Size) -> Size {
  var shortest = Map<Size, Size>()
  for item in items {
    edit words = shortest.get_or_insert(item.section, item.words)
    words = min(words, item.words)
  }

  // A required item stands for its section, which then needs no other.
  var needed: Size = 0
  for item in items {
    if item.is_required {
      needed += item.words
      _ = shortest.swap_remove(item.section)
    }
  }

  for words in shortest.values().sorted() {
    if words <= max(budget, needed) { needed += words }
  }

  max(budget, needed)
}
