// A plain version of the debrief's steps. It takes only its types from replay.stet.
import ../replay { Split, Step }
import ../tree { Call }
import ./plain_calls { is_within }

// Follows the rules slowly, by crossing calls off a list of suspects. It tries both answers for a
// call that has none, and keeps each different list that could be left.
pub fn plain_steps(calls: [Call], openings: [Size], answered: [Size]) -> List<Step> {
  var lists: List<List<Size>> = [List.filled_by(calls.size, at => Size(at))], taken = List<Step>()
  for at in openings {
    was_wrong = calls[at].result != calls[at].right_result
    var next = List<List<Size>>(), opened = Split { at, suspects: 0 }, better: Split? = none
    for left in lists {
      if not left.has(at) {
        next.push_unique(left)
        continue
      }

      (opened, better) = plain_splits(calls, left, at)
      for answer in [true, false] {
        if answered.has(at) and answer != was_wrong { continue }
        next.push_unique(left.filter(suspect => is_within(calls, suspect, at) == answer))
      }
    }

    taken.push(Step { opened, before: only_one(lists), after: only_one(next), better })
    lists = next
  }

  taken
}

fn only_one(lists: [List<Size>]) -> List<Size>? {
  if lists.size == 1 { lists[0] } else { none }
}

// Returns her split of the suspects, and the most even one if that's better.
fn plain_splits(calls: [Call], left: [Size], at: Size) -> (Split, Split?) {
  splits = left.map(top => Split {
    at: top,
    suspects: left.count(suspect => is_within(calls, suspect, top)),
  })

  opened = splits.first_where(split => split.at == at) else panic("it's a suspect")
  better = splits
    .filter(split => larger_side(split, left.size) < larger_side(opened, left.size))
    .min_by(split => larger_side(split, left.size))
  (opened, better)
}

fn larger_side(split: Split, total: Int) -> Int { max(split.suspects, total - split.suspects) }
