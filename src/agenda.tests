import random
import ./calendar { Span }
import ./model

test "the next child is the oldest of those who are due first" (seed: u64) {
  var rng = random.new(seed)
  period = Span { start: 15_000, end: 15_010 }
  children =
    List.filled_by(rng.below(20), id => model.random_child(edit rng, period, id, rng.below(4)))

  var agenda = Agenda(children), dues = children.map(child => child.attends.start)
  for _ in 0..50 {
    expect agenda.next() == children.find_min_by(child => (dues[child.id], child.born_on))
    if children.is_empty() { break }

    (child, due) = (rng.below(children.size), rng.between(period.start, period.end))
    dues[child] = due
    agenda.set(child, due)
  }
}
