// Why a few wrong and missing bits have small shortfalls.

part of confidence

proof fn errors_limit_shortfalls(
  received: [i8],
  sent: [Bool],
  polarity: Polarity,
  strength: Strength,
  size: Size,
) {
  spec wrong = wrong_count(received, sent, polarity, size)
  spec missing = received[..size].count(value => value == 0)

  require received.size == sent.size, size <= sent.size
  require every at, value in received {
    if agrees(value, sent[at], polarity) {
      Int(value).abs() >= strength
    } else {
      Int(value).abs() <= strength
    }
  }

  claim shortfalls(received, sent, polarity, strength)[..size].sum()
    <= (2 * wrong + missing) * strength

  if size > 0 {
    errors_limit_shortfalls(received, sent, polarity, strength, size - 1)
  }
}
