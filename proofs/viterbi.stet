// Why clean coded bits are decoded exactly: the path that was sent costs nothing, and any other
// path has cost something since the step where it left that one.

part of viterbi

// The encoder's state before this step.
spec fn state_at(data: [u8], step: Size) -> State { register_at(data, step) >> 1 }

spec fn is_only_free(costs: Costs, state: State) -> Bool {
  every other in 0..state_count { (costs[other] == 0) == (other == state) }
}

// Whether the first `count` choices lead back along the data's path.
spec fn follows(choices: [Choices], data: [u8], count: Size) -> Bool {
  count <= choices.size and every step in 0..count {
    choices[step].state_before(state_at(data, step + 1)) == state_at(data, step)
  }
}

// Whether tracing back has found the bits from `step` on.
spec fn has_bits_from(found: [u8], data: [u8], step: Size) -> Bool {
  every at in 0..found.size {
    found[at]
      == if at < step / 8 { 0 } else { without_first(byte_at(data, at), max(step - 8 * at, 0)) }
  }
}

// A byte's bits are found last first, and shifted in from its top.
spec fn without_first(byte: u8, count: Int) -> u8 {
  if 0 <= count < 8 { byte <<% count } else { 0 }
}

spec fn shifts_in_a_bit(data: [u8], step: Size) -> Bool {
  byte = byte_at(data, step / 8)
  without_first(byte, step % 8)
    == (without_first(byte, step % 8 + 1) >> 1) | ((state_at(data, step + 1) & 1) << 7)
}

proof fn bit_is_shifted_in(data: [u8], step: Size) {
  require step < 1 << 55

  claim shifts_in_a_bit(data, step)

  register_shifts(data, step)
}

// The cost of the best path whose last step had this register.
spec fn cost_via(costs: Costs, first: i8, second: i8, register: Register) -> Int {
  costs[register / 2]
    + penalty(first, convolution.first_output(register))
    + penalty(second, convolution.second_output(register))
}

spec fn penalty(value: i8, bit: Bool) -> Int {
  max(if bit { -Int(value) } else { Int(value) }, 0)
}

// Whether a step kept the cheaper of the two paths into this state.
spec fn is_best(
  before: Costs,
  first: i8,
  second: i8,
  after: Costs,
  choices: Choices,
  state: State,
) -> Bool {
  low = cost_via(before, first, second, state)
  high = cost_via(before, first, second, state + 64)
  after[state] == min(min(low, high), unreachable)
    and choices.state_before(state) == state / 2 + if high < low { 32 } else { 0 }
}

spec fn is_step(before: Costs, first: i8, second: i8, after: Costs, choices: Choices) -> Bool {
  every state: State { is_best(before, first, second, after, choices, state) }
}

proof fn butterfly_is_symmetric(j: Int) {
  require 0 <= j < butterfly_count

  claim first_is_one[j] == mask(convolution.first_output(u8(2 * j)))
  claim second_is_one[j] == mask(convolution.second_output(u8(2 * j)))
  claim are_opposite(u8(2 * j), u8(2 * j + 1))
    and are_opposite(u8(2 * j), u8(2 * j + 64))
    and are_opposite(u8(2 * j + 64), u8(2 * j + 65))
}

spec fn are_opposite(a: Register, b: Register) -> Bool {
  convolution.first_output(a) != convolution.first_output(b)
    and convolution.second_output(a) != convolution.second_output(b)
}

proof fn clean_step(
  before: Costs,
  first: i8,
  second: i8,
  after: Costs,
  choices: Choices,
  sent: Register,
) {
  require is_step(before, first, second, after, choices)

  claim if fits(first, second, sent) and is_only_free(before, sent / 2) {
    is_only_free(after, sent % 64) and choices.state_before(sent % 64) == sent / 2
  }

  if fits(first, second, sent) and is_only_free(before, sent / 2) {
    prove every register: Register {
      if register / 2 == sent / 2 and register != sent { are_opposite(register, sent) }
    } by bits
  }
}

proof fn register_shifts(data: [u8], step: Size) {
  require step < 1 << 55

  claim register_at(data, step) & 63 == state_at(data, step + 1)
}
