// Undoes convolution.encode by Viterbi's algorithm, which finds the data whose coded bits disagree
// least with what was received. A disagreement costs as much as the received value's confidence.
//
// The encoder's state is its last six data bits. States j and j + 32 both lead to states 2j and
// 2j + 1, so one step is 32 such butterflies, which run side by side in vector lanes.

import masks
import ./confidence {
  Confidence, Level, Strength, agrees, is_lightly_damaged, shortfall, shortfalls,
}
import ./convolution { Register, byte_at, register_at }

part proofs/viterbi

const state_count = 64
const butterfly_count = 32

type State = u8 where it < state_count

// For each state, the cost of the best path to it, above that of the best path overall. Any state
// is six steps from any other, costs are rebased every eight, and a step adds at most 1,024. So a
// real cost stays below 15,000 and is never taken for `unreachable`.
type Costs = [Cost; state_count]
type Cost = u16 where it <= unreachable

const unreachable: u16 = 30_000

// The coded bits on the way from state j to state 2j, as masks. Both generators tap the newest and
// the oldest bit, so j + 32 to 2j + 1 has the same ones, and the other two branches their
// opposites.
const first_is_one = List.filled_by(butterfly_count, j => mask(convolution.first_output(u8(2 * j))))

const second_is_one =
  List.filled_by(butterfly_count, j => mask(convolution.second_output(u8(2 * j))))

fn mask(is_set: Bool) -> u16 {
  if is_set { 0xffff } else { 0 }
}

// One step's choices. Bit j is set if the best path to state 2j, or to 2j + 1, came from j + 32.
type Choices { even: u32, odd: u32 }

// Takes a confidence for each coded bit, and returns the likeliest data.
pub fn decode(received: [any Confidence]) -> List<u8> {
  require received.size >= 16, received.size % 16 == 0

  claim result.size == received.size / 16 - 1
  claim every data: List<u8> {
    if is_clean_code(received, data) { result == data }
  }

  claim every data: List<u8> {
    every strength: Strength {
      if is_repairable(received, data, strength) { result == data }
    }
  }

  prove every data: List<u8> {
    if is_clean_code(received, data) { is_repairable(received, data, 1) }
  } by {
    clean_code_is_undamaged(received, data, received.size / 2)
  }

  trace_back(choose_paths(received))
}

// Whether each of the data's coded bits arrived with the right sign.
pub spec fn is_clean_code(received: [any Confidence], data: [u8]) -> Bool {
  received.size == 16 * (data.size + 1) and every step in 0..8 * (data.size + 1) {
    has_right_signs(
      received[2 * step].level(),
      received[2 * step + 1].level(),
      register_at(data, step),
    )
  }
}

spec fn has_right_signs(first: Level, second: Level, register: Register) -> Bool {
  agrees(first, convolution.first_output(register), :upright)
    and agrees(second, convolution.second_output(register), :upright)
}

// Whether the data's coded bits have less damage than ten missing ones would be. Ten is the code's
// free distance, so no decoder could promise more.
pub spec fn is_repairable(received: [any Confidence], data: [u8], strength: Strength) -> Bool {
  received.size == 16 * (data.size + 1)
    and damage(received, data, strength, received.size / 2) < 10 * strength
}

// The total shortfall of the coded bits of the data's first few steps.
pub spec fn damage(received: [any Confidence], data: [u8], strength: Strength, count: Int) -> Int {
  claim result >= 0

  if not 0 < count <= min(received.size / 2, 1 << 55) { return 0 }
  step = count - 1
  damage(received, data, strength, step) + step_damage(
    received[2 * step].level(),
    received[2 * step + 1].level(),
    register_at(data, step),
    strength,
  )
}

spec fn step_damage(first: Level, second: Level, sent: Register, strength: Strength) -> Int {
  shortfall(first, convolution.first_output(sent), :upright, strength)
    + shortfall(second, convolution.second_output(sent), :upright, strength)
}

simd fn choose_paths(received: [any Confidence]) -> List<Choices> {
  claim result.size == received.size / 2
  claim every data: List<u8> {
    every strength: Strength {
      if is_repairable(received, data, strength) { follows(result, data, result.size) }
    }
  }

  var costs: Costs = [unreachable; state_count]
  costs[0] = 0

  var choices = List.filled(received.size / 2, Choices { even: 0, odd: 0 })
  for step in 0..received.size / 2 {
    invariant every data: List<u8> {
      every strength: Strength {
        if is_repairable(received, data, strength) {
          leads(costs, state_at(data, step), strength, damage(received, data, strength, step))
            and follows(choices, data, step)
        }
      }
    }

    spec before = costs
    choices[step] = advance(edit costs, received[2 * step].level(), received[2 * step + 1].level())
    spec advanced = costs
    if step % 8 == 7 { rebase(edit costs) }

    prove every data: List<u8> {
      every strength: Strength {
        if is_repairable(received, data, strength) {
          leads(
            costs,
            state_at(data, step + 1),
            strength,
            damage(received, data, strength, step + 1),
          ) and choices[step].state_before(state_at(data, step + 1)) == state_at(data, step)
        }
      }
    } by {
      sent_path_survives(received, data, strength, step, before, advanced, costs, choices[step])
    }
  }

  choices
}

// Extends each state's best path by one data bit, whose coded bits arrived as `first` and `second`.
inline fn advance(edit costs: Costs, first: Level, second: Level) -> Choices {
  claim is_step(old costs, first, second, costs, result)

  (first_as_zero, first_as_one) = penalties(first)
  (second_as_zero, second_as_one) = penalties(second)
  total = first_as_zero + first_as_one + second_as_zero + second_as_one

  var low_to_even = [u16(0); butterfly_count], high_to_even = [u16(0); butterfly_count]
  var low_to_odd = [u16(0); butterfly_count], high_to_odd = [u16(0); butterfly_count]
  for j in 0..butterfly_count {
    invariant every k in 0..j {
      low_to_even[k] == cost_via(costs, first, second, u8(2 * k))
        and low_to_odd[k] == cost_via(costs, first, second, u8(2 * k + 1))
        and high_to_even[k] == cost_via(costs, first, second, u8(2 * k + 64))
        and high_to_odd[k] == cost_via(costs, first, second, u8(2 * k + 65))
    }

    proof butterfly_is_symmetric(j)
    straight = pick(first_is_one[j], first_as_zero, first_as_one)
      + pick(second_is_one[j], second_as_zero, second_as_one)
    crossed = total - straight
    low_to_even[j] = costs[j] + straight
    high_to_even[j] = costs[j + butterfly_count] + crossed
    low_to_odd[j] = costs[j] + crossed
    high_to_odd[j] = costs[j + butterfly_count] + straight
  }

  for j in 0..butterfly_count {
    invariant every k in 0..j {
      costs[2 * k] == min(min(low_to_even[k], high_to_even[k]), unreachable)
        and costs[2 * k + 1] == min(min(low_to_odd[k], high_to_odd[k]), unreachable)
    }

    costs[2 * j] = min(min(low_to_even[j], high_to_even[j]), unreachable)
    costs[2 * j + 1] = min(min(low_to_odd[j], high_to_odd[j]), unreachable)
  }

  choices = Choices {
    even: masks.bitmask_x32(j => high_to_even[j] < low_to_even[j]),
    odd: masks.bitmask_x32(j => high_to_odd[j] < low_to_odd[j]),
  }

  prove every j in 0..butterfly_count {
    is_best(old costs, first, second, costs, choices, u8(2 * j))
      and is_best(old costs, first, second, costs, choices, u8(2 * j + 1))
  }

  choices
}

inline fn pick(is_one: u16, as_zero: u16, as_one: u16) -> u16 {
  (as_one & is_one) | (as_zero & ~is_one)
}

// Returns what it costs to take a received value for a 0, and for a 1.
inline fn penalties(value: Level) -> (u16, u16) { (u16(max(value, 0)), u16(max(-value, 0))) }

// Subtracts the lowest cost from all of them, so that they stay small however long the data is.
inline fn rebase(edit costs: Costs) {
  claim is_lowered(old costs, costs)

  var lowest = unreachable
  for state in 0..state_count { lowest = min(lowest, costs[state]) }
  for state in 0..state_count { costs[state] -= lowest }
}

// Follows the choices back from state 0, where the encoder ends, and reads the data off the path.
fn trace_back(choices: [Choices]) -> List<u8> {
  require choices.size >= 8, choices.size % 8 == 0

  claim result.size == choices.size / 8 - 1
  claim every sent: List<u8> {
    if choices.size == 8 * (sent.size + 1) and follows(choices, sent, choices.size) {
      result == sent
    }
  }

  var data = List.filled(choices.size / 8, u8(0)), state: u8 = 0
  for step in reverse 0..choices.size {
    invariant every sent: List<u8> {
      if choices.size == 8 * (sent.size + 1) and follows(choices, sent, choices.size) {
        state == state_at(sent, step) and has_bits_from(data, sent, step)
      }
    }

    prove every sent: List<u8> { shifts_in_a_bit(sent, step) } by { bit_is_shifted_in(sent, step) }
    data[step / 8] = (data[step / 8] >> 1) | ((state & 1) << 7)
    state = choices[step].state_before(state)
  }

  data.truncate(data.size - 1)
  data
}

fn Choices.state_before(self, state: State) -> State {
  spec field = if state % 2 == 0 { @even } else { @odd }

  claim result == state / 2 + if (field >> Int(state / 2)) & 1 == 1 { 32 } else { 0 }

  // A choice between the two fields would be a branch that's mispredicted half of the time.
  both = (u64(@odd) << 32) | u64(@even)
  from_high = (both >> (32 * Int(state & 1) + Int(state >> 1))) & 1
  (state >> 1) | (u8(from_high) << 5)
}
