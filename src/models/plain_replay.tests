// A plain version of the debrief's steps. It takes only its types from replay.stet.
import ../replay { BetterSplit, Effect, Split, Step }
import ../tree { Call }
import ./plain_calls { is_within }

// Follows the rules slowly, by crossing calls off a list of suspects. It tries both answers for a
// call that has none, and keeps each different list that could be left.
pub fn plain_steps(calls: [Call], openings: [Size], answered: [Size]) -> List<Step> {
  var lists: List<List<Size>> = [List.filled_by(calls.size, at => Size(at))], taken = List<Step>()
  for at in openings {
    was_wrong = calls[at].result != calls[at].right_result
    var next = List<List<Size>>()
    for left in lists {
      if not left.has(at) {
        next.push_unique(left)
        continue
      }

      for answer in [true, false] {
        if answered.has(at) and answer != was_wrong { continue }
        next.push_unique(left.filter(suspect => is_within(calls, suspect, at) == answer))
      }
    }

    effect: Effect = if not lists.any(left => left.has(at)) {
      :spare(only_one(lists))
    } else if only_one(lists) is some(before) {
      :split(plain_split(calls, before, at, after: only_one(next)))
    } else {
      :unsure
    }

    taken.push(Step { at, effect })
    lists = next
  }

  taken
}

fn only_one(lists: [List<Size>]) -> List<Size>? {
  if lists.size == 1 { lists[0] } else { none }
}

// Tries every other suspect, for the most even split that's better than hers.
fn plain_split(calls: [Call], before: [Size], at: Size, after: List<Size>?) -> Split {
  at_or_under = before.count(suspect => is_within(calls, suspect, at))
  better = before
    .map(top => BetterSplit {
      at: top,
      at_or_under: before.count(suspect => is_within(calls, suspect, top)),
    })
    .filter(
      other => larger_side(other.at_or_under, before.size) < larger_side(at_or_under, before.size)
    )
    .min_by(other => larger_side(other.at_or_under, before.size))
  Split { before, at_or_under, better, after }
}

fn larger_side(count: Int, total: Int) -> Int { max(count, total - count) }
