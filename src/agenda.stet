// Says which child is due next. Of those who are due on the same day, the oldest goes first, and so
// makes space for the next.
import ./calendar { Day }
import ./roster { Child, ChildIndex }

pub type Agenda {
  oldest_first: List<ChildIndex>,
  // Each child's place in `oldest_first`.
  ranks: List<Size>,
  // A tournament. Its second half has each child's day and rank as one number, and before that,
  // entry n is the lesser of entries 2n and 2n + 1. So entry 1 is the least.
  keys: List<Int>,
}

// Each child is due on the first day that they attend.
pub fn Agenda.new(children: [Child]) -> Agenda {
  count = children.size
  var oldest_first = List.filled_by(count, at => ChildIndex(at))
  oldest_first.sort_by_int(at => children[at].born_on.day_number())

  var ranks = List.filled(count, Size(0)), keys = List.filled(2 * count, 0)
  for rank, child in oldest_first {
    ranks[child] = rank
    keys[count + child] = children[child].attends.start * count + rank
  }

  for at in reverse 1..count { keys[at] = min(keys[2 * at], keys[2 * at + 1]) }
  Agenda { oldest_first, ranks, keys }
}

pub fn Agenda.set(edit self, child: ChildIndex, due: Day) {
  var at = @ranks.size + child
  @keys[at] = due * @ranks.size + @ranks[child]
  while at > 1 {
    at /= 2
    @keys[at] = min(@keys[2 * at], @keys[2 * at + 1])
  }
}

pub fn Agenda.next(self) -> ChildIndex? {
  least = try @keys.get(1)
  @oldest_first[least.floor_mod(@ranks.size)]
}
