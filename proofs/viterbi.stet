// Why lightly damaged coded bits are decoded exactly. A path that leaves the one that was sent
// differs from it in ten coded bits by the time that they meet again. Each of those costs it
// `strength` more than it costs the sent path, less that bit's shortfall. So while the shortfalls
// add up to less than ten times `strength`, the sent path wins at every meeting.

part of viterbi

// The encoder's state before this step.
spec fn state_at(data: [u8], step: Size) -> State { register_at(data, step) >> 1 }

// For two paths that have parted, and whose states now differ in these bits, the fewest coded bits
// in which they can have differed. The first is for paths that have just met again.
const distances: [u8; state_count] = [
  10, 2, 3, 3, 5, 3, 4, 4, 7, 5, 4, 4, 4, 6, 5, 5, 7, 5, 6, 6, 4, 4, 5, 5, 6, 4, 7, 7, 5, 7, 6, 6,
  8, 8, 7, 5, 7, 7, 6, 4, 5, 5, 4, 6, 6, 6, 7, 5, 7, 7, 6, 4, 8, 8, 7, 7, 6, 6, 7, 7, 7, 7, 6, 6,
]

spec fn distance(a: State, b: State) -> Int {
  opaque

  claim 0 <= result <= 10
  claim if a == b { result == 10 }

  distances[a ^ b]
}

// How much more a path costs than the sent one, if there has been no damage.
spec fn margin(other: State, sent: State, strength: Strength) -> Int {
  opaque

  claim 0 <= result <= 10 * strength
  claim if other == sent { result == 10 * strength }

  strength * distance(other, sent)
}

// Whether the sent path, which is in this state, has kept its margins but for the damage so far.
spec fn leads(costs: Costs, sent: State, strength: Strength, lost: Int) -> Bool {
  costs[sent] <= lost and every other: State {
    if other != sent {
      costs[other] >= costs[sent] + margin(other, sent, strength) - lost
    }
  }
}

spec fn is_lowered(before: Costs, after: Costs) -> Bool {
  after[0] <= before[0]
    and every state in 0..state_count { before[state] - after[state] == before[0] - after[0] }
}

// Whether the first `count` choices lead back along the data's path.
spec fn follows(choices: [Choices], data: [u8], count: Size) -> Bool {
  count <= choices.size and every step in 0..count {
    choices[step].state_before(state_at(data, step + 1)) == state_at(data, step)
  }
}

// Whether tracing back has found the bits from `step` on.
spec fn has_bits_from(found: [u8], data: [u8], step: Size) -> Bool {
  every at in 0..found.size {
    found[at]
      == if at < step / 8 { 0 } else { without_first(byte_at(data, at), max(step - 8 * at, 0)) }
  }
}

// A byte's bits are found last first, and shifted in from its top.
spec fn without_first(byte: u8, count: Int) -> u8 {
  if 0 <= count < 8 { byte <<% count } else { 0 }
}

spec fn shifts_in_a_bit(data: [u8], step: Size) -> Bool {
  byte = byte_at(data, step / 8)
  without_first(byte, step % 8)
    == (without_first(byte, step % 8 + 1) >> 1) | ((state_at(data, step + 1) & 1) << 7)
}

proof fn bit_is_shifted_in(data: [u8], step: Size) {
  require step < 1 << 55

  claim shifts_in_a_bit(data, step)
}

// The cost of the best path whose last step had this register.
spec fn cost_via(costs: Costs, first: Level, second: Level, register: Register) -> Int {
  costs[register / 2]
    + penalty(first, convolution.first_output(register))
    + penalty(second, convolution.second_output(register))
}

spec fn penalty(value: Level, bit: Bool) -> Int {
  max(if bit { -Int(value) } else { Int(value) }, 0)
}

// Whether a step kept the cheaper of the two paths into this state.
spec fn is_best(
  before: Costs,
  first: Level,
  second: Level,
  after: Costs,
  choices: Choices,
  state: State,
) -> Bool {
  low = cost_via(before, first, second, state)
  high = cost_via(before, first, second, state + 64)
  after[state] == min(min(low, high), unreachable)
    and choices.state_before(state) == state / 2 + if high < low { 32 } else { 0 }
}

spec fn is_step(
  before: Costs,
  first: Level,
  second: Level,
  after: Costs,
  choices: Choices,
) -> Bool {
  every state: State { is_best(before, first, second, after, choices, state) }
}

proof fn butterfly_is_symmetric(j: Int) {
  require 0 <= j < butterfly_count

  claim first_is_one[j] == mask(convolution.first_output(u8(2 * j)))
  claim second_is_one[j] == mask(convolution.second_output(u8(2 * j)))
  claim are_opposite(u8(2 * j), u8(2 * j + 1))
    and are_opposite(u8(2 * j), u8(2 * j + 64))
    and are_opposite(u8(2 * j + 64), u8(2 * j + 65))
}

spec fn are_opposite(a: Register, b: Register) -> Bool {
  convolution.first_output(a) != convolution.first_output(b)
    and convolution.second_output(a) != convolution.second_output(b)
}

spec fn differing_bits(a: Register, b: Register) -> Int {
  Int(convolution.first_output(a) != convolution.first_output(b))
    + Int(convolution.second_output(a) != convolution.second_output(b))
}

// No entry of `distances` is more than any way of getting there has earned.
proof fn distance_is_earned(rival: Register, sent: Register) {
  require rival != sent

  claim distance(rival % 64, sent % 64)
    <= differing_bits(rival, sent)
      + if rival / 2 == sent / 2 { 0 } else { distance(rival / 2, sent / 2) }

  difference = rival ^ sent
  prove (rival / 2 == sent / 2) == (difference / 2 == 0) and difference != 0 by bits

  // The code is linear, so only the difference between two paths matters.
  prove differing_bits(rival, sent) == differing_bits(difference, 0) by bits
}

proof fn margin_is_earned(rival: Register, sent: Register, strength: Strength) {
  require rival != sent

  claim margin(rival % 64, sent % 64, strength)
    <= strength * differing_bits(rival, sent)
      + if rival / 2 == sent / 2 { 0 } else { margin(rival / 2, sent / 2, strength) }

  distance_is_earned(rival, sent)
}

proof fn rival_trails(
  before: Costs,
  first: Level,
  second: Level,
  rival: Register,
  sent: Register,
  strength: Strength,
  lost: Int,
) {
  require rival != sent, leads(before, sent / 2, strength, lost)

  claim cost_via(before, first, second, rival)
    >= cost_via(before, first, second, sent)
      + margin(rival % 64, sent % 64, strength)
      - lost
      - step_damage(first, second, sent, strength)

  margin_is_earned(rival, sent, strength)
}

proof fn step_keeps_lead(
  before: Costs,
  first: Level,
  second: Level,
  after: Costs,
  choices: Choices,
  sent: Register,
  strength: Strength,
  lost: Int,
) {
  spec now_lost = lost + step_damage(first, second, sent, strength)

  require is_step(before, first, second, after, choices)
  require leads(before, sent / 2, strength, lost), now_lost < 10 * strength

  claim leads(after, sent % 64, strength, now_lost)
  claim choices.state_before(sent % 64) == sent / 2

  prove is_best(before, first, second, after, choices, sent % 64)
  rival_trails(
    before,
    first,
    second,
    if sent < 64 { sent + 64 } else { sent - 64 },
    sent,
    strength,
    lost,
  )
  prove every other: State {
    if other != sent % 64 {
      after[other] >= after[sent % 64] + margin(other, sent % 64, strength) - now_lost
    }
  } by {
    rival_trails(before, first, second, other, sent, strength, lost)
    rival_trails(before, first, second, other + 64, sent, strength, lost)
  }
}

proof fn sent_path_survives(
  received: [any Confidence],
  data: [u8],
  strength: Strength,
  step: Size,
  before: Costs,
  advanced: Costs,
  rebased: Costs,
  choices: Choices,
) {
  require step < received.size / 2, received.size <= 1 << 48
  require is_step(
    before,
    received[2 * step].level(),
    received[2 * step + 1].level(),
    advanced,
    choices,
  )
  require is_lowered(advanced, rebased), is_repairable(received, data, strength)
  require leads(before, state_at(data, step), strength, damage(received, data, strength, step))

  claim leads(
    rebased,
    state_at(data, step + 1),
    strength,
    damage(received, data, strength, step + 1),
  )
  claim choices.state_before(state_at(data, step + 1)) == state_at(data, step)

  register_shifts(data, step)
  damage_grows(received, data, strength, step + 1, received.size / 2)
  step_keeps_lead(
    before,
    received[2 * step].level(),
    received[2 * step + 1].level(),
    advanced,
    choices,
    register_at(data, step),
    strength,
    damage(received, data, strength, step),
  )
}

proof fn damage_grows(
  received: [any Confidence],
  data: [u8],
  strength: Strength,
  early: Size,
  late: Size,
) {
  require early <= late <= received.size / 2, received.size <= 1 << 48

  claim damage(received, data, strength, early) <= damage(received, data, strength, late)
}

proof fn clean_code_is_undamaged(received: [any Confidence], data: [u8], count: Size) {
  require is_clean_code(received, data), count <= received.size / 2

  claim damage(received, data, 1, count) == 0
}

pub proof fn light_damage_is_repairable(
  received: [any Confidence],
  data: [u8],
  strength: Strength,
) {
  require is_lightly_damaged(received, convolution.encode(data), :upright, strength)

  claim is_repairable(received, data, strength)

  coded = convolution.encode(data)
  damage_is_a_sum(
    received,
    data,
    strength,
    shortfalls(received, coded, :upright, strength),
    received.size / 2,
  )
}

proof fn damage_is_a_sum(
  received: [any Confidence],
  data: [u8],
  strength: Strength,
  amounts: [Int],
  count: Size,
) {
  require 2 * count <= received.size, amounts.size == received.size, received.size <= 1 << 48
  require every step in 0..count {
    amounts[2 * step] + amounts[2 * step + 1] == step_damage(
      received[2 * step].level(),
      received[2 * step + 1].level(),
      register_at(data, step),
      strength,
    )
  }

  claim damage(received, data, strength, count) == amounts[..2 * count].sum()

  if count > 0 {
    damage_is_a_sum(received, data, strength, amounts, count - 1)
  }
}

proof fn register_shifts(data: [u8], step: Size) {
  require step < 1 << 55

  claim register_at(data, step) & 63 == state_at(data, step + 1)
}
