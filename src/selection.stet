// Packs the scored submissions, and describes the result.
part proofs/selection

import unicode
import ./packing { Item }
import ./scores { Candidate }

// `workable_budget` is the next larger budget that has room for the must items and every section.
pub type NoSelection =
  | nothing_to_pack
  | nothing_fits
  | crowded(workable_budget: Size)
  | must_items_too_long(workable_budget: Size)
  | crowded_with_must_items(workable_budget: Size)

// The claims read the candidates themselves, and not the items that are made from them for the
// search. A selection is a list of positions, whose ascending order rules out repeats.
pub spec fn picked(candidates: [Candidate], picks: [Size]) -> [Candidate] {
  picks.filter(at => at < candidates.size).map(at => candidates[at])
}

pub spec fn score_of(chosen: [Candidate]) -> Int {
  chosen.sum(one => if one.value is :score(score) { Int(score) } else { 0 })
}

spec fn must_words(candidates: [Candidate]) -> Int {
  candidates.filter(one => one.value is :must).sum(one => one.submission.words)
}

pub spec fn is_allowed(candidates: [Candidate], budget: Int, picks: [Size]) -> Bool {
  chosen = picked(candidates, picks)
  packing.is_selection(picks, candidates.size)
    and chosen.sum(one => one.submission.words) <= budget
    and (every at, candidate in candidates {
      if candidate.value is :must { picks.has(at) }
    })
    and every candidate in candidates {
      if candidate.submission.words <= budget {
        any one in chosen { one.submission.section == candidate.submission.section }
      }
    }
}

// Returns the positions of the chosen candidates, which have to be sorted by section.
pub fn choose(candidates: [Candidate], budget: Size) -> List<Size> {
  proved require scores.is_by_section(candidates)

  claim if succeeds {
    picked(candidates, result).sum(chosen => chosen.submission.words) <= budget
  }

  // Nothing that she promised is left out.
  claim if succeeds {
    every candidate in candidates {
      if candidate.value is :must { picked(candidates, result).has(candidate) }
    }
  }

  // Nothing gets in that she didn't ask for, and no section that could fit is shut out.
  claim if succeeds {
    result.size > 0 and every at in result { at < candidates.size }
  }

  claim if succeeds {
    every candidate in candidates {
      if candidate.submission.words <= budget {
        any chosen in picked(candidates, result) {
          chosen.submission.section == candidate.submission.section
        }
      }
    }
  }

  // No candidate is taken twice, or out of order.
  claim if succeeds { is_allowed(candidates, budget, result) }

  // If any selection keeps the rules and isn't empty, there's a result, and it scores as high.
  claim every rival: List<Size> {
    if is_allowed(candidates, budget, rival) and rival.size > 0 {
      succeeds and score_of(picked(candidates, result)) >= score_of(picked(candidates, rival))
    }
  }

  // The reason that's given for having no selection is the true one.
  claim (fails :nothing_to_pack) == candidates.is_empty()
  claim (fails :nothing_fits)
    == (candidates.size > 0
      and every one in candidates { one.submission.words > budget and one.value is not :must })
  claim (fails :must_items_too_long(_)) == (must_words(candidates) > budget)

  if candidates.is_empty() { fail NoSelection.nothing_to_pack }
  items = candidates.map(as_item)
  prove every rival: List<Size> {
    if packing.is_selection(rival, candidates.size) {
      is_judged_alike(candidates, items, budget, rival)
    }
  } by {
    items_stand_in(candidates, items, budget, rival)
  }

  picks = packing.pack(items, budget) else {
    workable = packing.next_workable_budget(items, budget)
    must_items = candidates.filter(one => one.value is :must)
    if must_items.is_empty() { fail NoSelection.crowded(workable) }
    if must_items.sum(one => one.submission.words) > budget {
      fail NoSelection.must_items_too_long(workable)
    }

    fail NoSelection.crowded_with_must_items(workable)
  }

  proof must_words_count(candidates, picks, candidates.size)
  if picks.is_empty() { fail NoSelection.nothing_fits }
  picks
}

fn as_item(candidate: Candidate) -> Item {
  Item {
    section: candidate.submission.section,
    words: candidate.submission.words,
    score: candidate.score(),
    is_required: candidate.value is :must,
  }
}

// Lists each candidate as in or out, and then the totals. `picks` is what `choose` returned.
pub fn summary(
  section_names: [Text],
  candidates: [Candidate],
  picks: [Size],
  budget: Size,
) -> Text {
  chosen = Set.of(picks)
  var rows = List<List<Text>>()
  for at, candidate in candidates {
    submission = candidate.submission
    rows.push([
      if chosen.has(at) { "in" } else if submission.words > budget { "too long" } else { "out" },
      match candidate.value {
        :score(score) => "score {score}"
        :must => "must"
      },
      submission.words.with_noun("word", "words"),
      "[{section_names[submission.section]}] {submission.title}",
    ])
  }

  words = picks.sum(at => candidates[at].submission.words)
  score = picks.sum(at => Int(candidates[at].score()))
  unicode.format_table(rows, [:left, :left, :right])
    + "Chose {picks.size} of {candidates.size}: {words} of {budget} words, with a score of {score}."
}
