// These pin down some of what README.md says can still go wrong. Nobody wants these answers, so a
// change that mends one should change its test and README.md too.

import ./channel { a, b, faded, hiss, keeping, link, made, weak, zeros }

test "similar messages may combine, and give the older one again with the newer one's counts" {
  older = "Send 10 sacks"
  stream = link.clean(older) + link.front(older) + weak(link.back("Send 67 sacks"))
  expect link.deliveries(1, stream)
    == [(688, made(older)), (2064, made(older, 2, 324, 23, is_repeat: true))]
}

test "a frame that's nearly all zeros may fit by chance, and give an old message again" {
  stream = faded(link.clean(a), 368, 688) + link.clean(a) + keeping(link.clean(b), 400, 408)
  expect link.deliveries(1, stream) == [(1376, made(a)), (2064, made(a, 2, 616, is_repeat: true))]
}

test "static after a stray fails as two more frames, and can push out a copy even at hold 3" {
  first = link.front(a)[..400] + zeros(1) + link.clean(a)[1..64] + zeros(224)
  expect link.deliveries(1, first + zeros(2800) + link.back(a)) == [(4176, made(a, 2, 324))]
  expect link.deliveries(3, first + hiss(2800) + link.back(a)).is_empty()
}
