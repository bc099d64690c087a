import ./samples { SmallMark }

fn item(section: Size, words: Size, score: Score) -> Item { Item { section, words, score } }

fn required(section: Size, words: Size) -> Item {
  Item { section, words, score: 0, is_required: true }
}

test "two good items beat the single best one" {
  expect pack([item(0, 60, 10), item(0, 50, 7), item(0, 50, 7)], 100) == [1, 2]
}

test "a section gets its place even at a cost in score" {
  expect pack([item(0, 50, 9), item(0, 50, 8), item(1, 40, 0)], 100) == [0, 2]
}

test "a section whose items are all too long is left out" {
  expect pack([item(0, 10, 1), item(1, 101, 9), item(2, 90, 1)], 100) == [0, 2]
}

test "sections that fit alone but not together have no selection" {
  items = [item(0, 60, 1), item(1, 60, 1), item(2, 110, 1), item(3, 500, 1)]
  expect pack(items, 100) is none
  expect next_workable_budget(items, 100) == 230
}

test "nothing is chosen when nothing fits" {
  expect pack([], 10) == []
  expect pack([item(0, 11, 5)], 10) == []
}

test "a tie goes to fewer words, and then to the earlier item" {
  expect pack([item(0, 9, 5), item(0, 8, 5), item(0, 8, 5)], 10) == [1]
  expect pack([item(0, 1, 5), item(0, 1, 0)], 10) == [0]
}

test "huge budgets and scores take no longer" {
  huge = item(0, 1 << 40, u32.max_value())
  expect pack([huge, huge, huge], 1 << 41) == [0, 1]
}

test "a required item is in at any cost in score, and stands for its section" {
  expect pack([item(0, 5, 9), required(0, 6), item(0, 1, 0), item(1, 4, 1)], 10) == [1, 3]
}

test "a required item that's too long isn't left out" {
  items = [item(0, 2, 9), required(1, 11)]
  expect pack(items, 10) is none
  expect next_workable_budget(items, 10) == 13
}

test "a section that fits alone is owed a place, however little the required items leave" {
  items = [required(0, 4), required(0, 4), item(0, 1, 1), item(1, 3, 1)]
  expect pack(items, 10) is none
  expect next_workable_budget(items, 10) == 11
}

// The numbers are small so that ties and exact fits are common.
type SmallItem { section: Size, words: Size, mark: SmallMark }
  where section < 4 and words <= 12 and mark is not :skip

fn SmallItem.as_item(self) -> Item {
  if @mark is :must { required(@section, @words) } else { item(@section, @words, @mark.points) }
}

type SmallItems = List<SmallItem> where it.size <= 8
type SmallBudget = Size where it <= 40

fn sorted_items(drawn: SmallItems) -> List<Item> {
  drawn.map(small => small.as_item()).sorted_by(one => one.section)
}

// Tries every subset, and returns those that the spec allows.
fn allowed_subsets(items: [Item], budget: Int) -> List<List<Size>> {
  var subsets: List<List<Size>> = [[]]
  for at, one in items {
    longer = subsets.map(subset => subset + [at])
    subsets = if one.is_required { longer } else { subsets + longer }
  }

  subsets.filter(subset => {
    is_represented = items.all(one => {
      one.words > budget or subset.any(at => items[at].section == one.section)
    })

    is_represented and subset.sum(at => items[at].words) <= budget
  })
}

test "the choice is as good as trying every subset" (drawn: SmallItems, budget: SmallBudget) {
  items = sorted_items(drawn)
  allowed = allowed_subsets(items, budget)
  chosen = pack(items, budget) else {
    expect allowed.is_empty()
    return
  }

  expect allowed.has(chosen)
  expect chosen.sum(at => Int(items[at].score))
    == allowed.map(subset => subset.sum(at => Int(items[at].score))).max()
}

test "ties go as they would if each required item had a huge score" (
  drawn: SmallItems,
  budget: SmallBudget,
) {
  items = sorted_items(drawn)
  chosen = pack(items, budget) else return
  boosted =
    items.map(one => item(one.section, one.words, if one.is_required { 99 } else { one.score }))
  expect pack(boosted, budget) == chosen
}

test "the suggested budget is the first that works" (drawn: SmallItems, budget: SmallBudget) {
  items = sorted_items(drawn)
  suggested = next_workable_budget(items, budget)
  expect suggested >= budget and pack(items, suggested) is not none
  for smaller in budget..suggested { expect pack(items, smaller) is none }
}
