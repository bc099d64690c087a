// Why what's proved of the search's items is also true of the candidates that they stand for.
part of selection

spec fn is_judged_alike(
  candidates: [Candidate],
  items: [Item],
  budget: Int,
  picks: [Size],
) -> Bool {
  is_allowed(candidates, budget, picks) == packing.is_allowed(items, budget, picks)
    and score_of(picked(candidates, picks)) == packing.total_score(items, picks)
}

proof fn items_stand_in(candidates: [Candidate], items: [Item], budget: Size, picks: [Size]) {
  require items.size == candidates.size and packing.is_selection(picks, candidates.size)
  require every at, item in items {
    item.section == candidates[at].submission.section
      and item.words == candidates[at].submission.words
      and item.score == candidates[at].score()
      and item.is_required == (candidates[at].value is :must)
  }

  claim is_judged_alike(candidates, items, budget, picks)

  // Each total is the same, since each of its terms is.
  chosen = picked(candidates, picks)
  prove chosen.sum(one => one.submission.words) == packing.total_words(items, picks)
  prove score_of(chosen) == packing.total_score(items, picks)
}

// A selection from the first `count` candidates that has their must items has their words too.
proof fn must_words_count(candidates: [Candidate], picks: [Size], count: Size) {
  require count <= candidates.size and packing.is_selection(picks, count)
  require every at in 0..count {
    if candidates[at].value is :must { picks.has(at) }
  }

  decreases count

  claim must_words(candidates[..count])
    <= picked(candidates, picks).sum(one => one.submission.words)

  if count > 0 {
    earlier = if picks.last() == count - 1 { picks[..picks.size - 1] } else { picks }
    must_words_count(candidates, earlier, count - 1)
  }
}
