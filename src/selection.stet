// Packs the scored submissions, and describes the result.
import unicode
import ./packing { Item }
import ./scores { Candidate }

// `workable_budget` is the next larger budget that has room for every section.
pub type NoSelection = nothing_to_pack | nothing_fits | crowded(workable_budget: Size)

// Returns the chosen candidates, in their order. They have to be sorted by section.
pub fn choose(candidates: [Candidate], budget: Size) -> List<Candidate> {
  claim if succeeds { result.sum(chosen => chosen.submission.words) <= budget }

  // Nothing gets in that she didn't score, and no section that could fit is shut out.
  claim if succeeds {
    result.size > 0 and every chosen in result { candidates.has(chosen) }
  }

  claim if succeeds {
    every candidate in candidates {
      if candidate.submission.words <= budget {
        any chosen in result { chosen.submission.section == candidate.submission.section }
      }
    }
  }

  if candidates.is_empty() { fail NoSelection.nothing_to_pack }
  items = candidates.map(as_item)
  chosen = packing.pack(items, budget)
    else fail NoSelection.crowded(packing.next_workable_budget(items, budget))
  if chosen.is_empty() { fail NoSelection.nothing_fits }
  chosen.map(at => candidates[at])
}

fn as_item(candidate: Candidate) -> Item {
  Item {
    section: candidate.submission.section,
    words: candidate.submission.words,
    score: candidate.score,
  }
}

// Lists each candidate as in or out, and then the totals.
pub fn summary(
  section_names: [Text],
  candidates: [Candidate],
  chosen: [Candidate],
  budget: Size,
) -> Text {
  chosen_ids = Set.of(chosen.map(candidate => candidate.submission.id))
  rows: List<List<Text>> = candidates.map(candidate => {
    submission = candidate.submission
    [
      if chosen_ids.has(submission.id) {
        "in"
      } else if submission.words > budget {
        "too long"
      } else {
        "out"
      },
      "score {candidate.score}",
      submission.words.with_noun("word", "words"),
      "[{section_names[submission.section]}] {submission.title}",
    ]
  })

  words = chosen.sum(candidate => candidate.submission.words)
  score = chosen.sum(candidate => Int(candidate.score))
  unicode.format_table(rows, [:left, :left, :right])
    + "Chose {chosen.size} of {candidates.size}: {words} of {budget} words, with a score of {score}."
}
