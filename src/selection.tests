import ./mailbox { Submission }
import ./samples { SmallMark }

// The numbers are small so that ties and exact fits are common.
type Small { section: Size, words: Size, mark: SmallMark }
  where section < 3 and 1 <= words <= 8 and mark.points <= 4 and mark is not :skip

type Smalls = List<Small> where it.size <= 7
type SmallBudget = Size where it <= 24

fn candidates_from(drawn: [Small]) -> List<Candidate> {
  var candidates = List<Candidate>()
  for at, Small { section, words, mark } in drawn.sorted_by(small => small.section) {
    body = "word ".repeat(words)
    submission = Submission { id: "{at}", section, title: "Item", body, words }
    candidates.push(Candidate {
      submission,
      value: if mark is :must { :must } else { :score(mark.points) },
    })
  }

  candidates
}

fn words_in(chosen: [Candidate]) -> Int { chosen.sum(one => one.submission.words) }

// Tries every subset, and returns those that the spec allows.
fn allowed_subsets(candidates: [Candidate], budget: Int) -> List<List<Candidate>> {
  var subsets: List<List<Candidate>> = [[]]
  for candidate in candidates { subsets += subsets.map(subset => subset + [candidate]) }
  fitting = candidates.filter(one => one.submission.words <= budget)
  promised = candidates.filter(one => one.value is :must)
  subsets.filter(subset => promised.all(one => subset.has(one))).filter(subset => {
    sections = subset.map(one => one.submission.section)
    words_in(subset) <= budget and fitting.all(one => sections.has(one.submission.section))
  })
}

// A higher score is better, and then fewer words.
fn rank(chosen: [Candidate]) -> (Int, Int) {
  (chosen.sum(one => if one.value is :score(score) { Int(score) } else { 0 }), -words_in(chosen))
}

test "the choice is the best of every subset, and the shortest of the best" (
  drawn: Smalls,
  budget: SmallBudget,
) {
  candidates = candidates_from(drawn)
  allowed = allowed_subsets(candidates, budget).filter(subset => not subset.is_empty())
  picks = choose(candidates, budget) catch reason {
    expect allowed.is_empty()
    if reason is :crowded(workable)
        | :must_items_too_long(workable)
        | :crowded_with_must_items(workable) {
      expect choose(candidates, workable) succeeds
      for smaller in budget..workable { expect allowed_subsets(candidates, smaller).is_empty() }
    }

    return
  }

  chosen = picks.map(at => candidates[at])
  expect allowed.has(chosen)
  for rival in allowed { expect rank(rival) <= rank(chosen) }
}
