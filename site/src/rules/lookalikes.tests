import ./helpers { screw }
import ./parts { FastenerKind }

test "screws look alike up to 1 mm apart in diameter and 10 mm in length" {
  expect look_alike(screw(4, 30), screw(5, 40))
  expect not look_alike(screw(4, 30), screw(5.1, 30))
  expect not look_alike(screw(4, 30), screw(4, 41))
}

test "a bolt can be taken for a screw, but a dowel or a nail can't" {
  expect look_alike(screw(4, 30), screw(4, 30, kind: :bolt))
  expect not look_alike(
    screw(4, 30),
    screw(4, 30, kind: each(FastenerKind.dowel, FastenerKind.nail)),
  )
}

test "a comparison says how the first screw differs from the second" {
  expect comparison(screw(4, 35), screw(4, 30)) == "is 5 mm longer than"
  expect comparison(screw(3.5, 30), screw(4, 30)) == "is 0.5 mm thinner than"
  expect comparison(screw(5, 28), screw(4, 30)) == "is 2 mm shorter and 1 mm thicker than"
  expect comparison(screw(4, 30), screw(4, 30, kind: :pan_head)) == "has a different head from"
  expect comparison(screw(4, 30), screw(4, 30)) == "is the same size as"
}
