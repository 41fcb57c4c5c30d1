// The call sheet holds everything that the caller has chosen.
import extra/sortable/moves { Move }
import ./dance { Dance }
import ./figures { Figure, RingSize }
import ./tunes { Tune }

// A longer round wouldn't be readable in the chart of routes.
pub const max_calls = 12

// The same figure can be called twice, so each call has an id to be dragged or removed by.
pub data Call { key id: Int, figure: Figure }

pub type Sheet {
  pub readonly size: RingSize,
  pub readonly left_footed: Int? = none,
  pub readonly calls: List<Call> = [],
  pub tune: Tune,
}
  // The left-footed guest is one of those who are dancing.
  claim if @left_footed is some(guest) { 0 <= guest < @size }

  // A link with more figures would be refused, so the dance would be lost at a reload.
  claim @calls.size <= max_calls

  // Removing one call never takes another with it.
  claim @calls.all_distinct(call => call.id)

pub fn Sheet.new(size: RingSize, called: [Figure], left_footed: Int?, tune: Tune) -> Sheet {
  claim result.size == size and result.tune == tune
  claim result.left_footed == if_dancing(left_footed, size)
  claim result.calls.map(call => call.figure) == called[..min(called.size, max_calls)]

  var sheet = Sheet { size, tune }
  sheet.give_left_feet(left_footed)
  for figure in called { sheet.call(figure) }

  sheet
}

pub fn Sheet.dance(self) -> Dance {
  claim result.size == @size and result.left_footed == @left_footed
  claim result.figures.size == @calls.size
  claim every i, call in @calls { result.figures[i] == call.figure }

  Dance { size: @size, figures: @calls.map(call => call.figure), left_footed: @left_footed }
}

pub fn Sheet.pitch(self, guest: Int) -> Int { @tune.pitch(@size, guest) }

pub fn Sheet.is_full(self) -> Bool { @calls.size >= max_calls }

pub fn Sheet.call(edit self, figure: Figure) {
  claim if old @calls.size >= 12 { identical(self, old self) }

  // The figure goes at the end of the round, under an id that no other call has.
  claim if old @calls.size < 12 {
    @calls.last() is some(added)
      and added.figure == figure
      and identical(self, Sheet { ..old self, calls: old @calls + [added] })
      and every other in old @calls { other.id != added.id }
  }

  if @is_full() { return }
  last_id = @calls.map(call => call.id).max() else 0
  @calls.push(Call { id: last_id + 1, figure })
}

pub fn Sheet.remove_call(edit self, id: Int) {
  claim identical(self, Sheet { ..old self, calls: (old @calls).filter(call => call.id != id) })

  @calls.retain(call => call.id != id)
}

pub fn Sheet.move_call(edit self, move: Move<Int>) {
  claim is_permutation(@calls, old @calls)
  claim identical(self, Sheet { ..old self, calls: @calls })

  move.apply(edit @calls, call => call.id)
}

pub fn Sheet.clear_calls(edit self) { @calls.clear() }

pub fn Sheet.give_left_feet(edit self, guest: Int?) {
  claim @left_footed == if guest is some(number) and 0 <= number < @size { guest } else { none }
  claim identical(self, Sheet { ..old self, left_footed: @left_footed })

  @left_footed = if_dancing(guest, @size)
}

// A left-footed guest who has to leave takes the left feet with them.
pub fn Sheet.resize(edit self, size: RingSize) {
  claim @left_footed == if (old @left_footed else 0) < size { old @left_footed } else { none }
  claim identical(self, Sheet { ..old self, size, left_footed: @left_footed })

  @left_footed = if_dancing(@left_footed, size)
  @size = size
}

pub fn if_dancing(guest: Int?, size: RingSize) -> Int? {
  if guest is some(number) and 0 <= number < size { number } else { none }
}
