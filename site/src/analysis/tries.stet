// The substitutions that the viewer has tried in one match.
import ../game/fixture { Waller }
import ../game/substitution { Substitution }

// `gain` is at full time, and `winner` is who would then win the real match, unless it's a draw.
pub data Try { offer: Substitution, gain: Int, winner: Waller? }

// They're in the order first tried, and none is here twice.
pub type Tries { pub readonly made: List<Try> }
  claim every later, attempt in @made {
    every earlier in 0..later { @made[earlier].offer != attempt.offer }
  }

pub fn Tries.new() -> Tries { Tries { made: [] } }

pub fn Tries.add(edit self, attempt: Try) {
  spec is_listed = any earlier in old @made { earlier.offer == attempt.offer }
  claim @made == if is_listed { old @made } else { old @made + [attempt] }

  if @made.all(earlier => earlier.offer != attempt.offer) { @made.push(attempt) }
}

// The largest gain comes first. The sort is stable, so ties stay in the order first tried.
pub fn Tries.ranked(self) -> List<Try> {
  claim is_permutation(result, @made)
  claim every i in 1..result.size { result[i - 1].gain >= result[i].gain }

  @made.sorted_by(attempt => -attempt.gain)
}
