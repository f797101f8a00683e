import ./helpers { Frame, play_freely }
import ./model { touches_rod }

test "in free play, a frog reads as at the rod just when it's loose, off the ground and touching" (
  seed: u64,
) {
  set_time_limit(300s)
  play_freely(seed, (_, world, _) => {
    frame = Frame { world }
    for frog in world.frogs {
      is_loose = frog.stance is :flying
      is_touching = touches_rod(frog, world.rod)
      expect (frame.doing(frog.name) == "at the rod") == (is_loose and is_touching)
      expect (frame.doing(frog.name) == "in the air") == (is_loose and not is_touching)
    }
  })
}

test "a card gives a force's direction and size, and shows it as more than the weight only if it is" (
  tenths: i16,
) {
  (lift, weight) = (F64(tenths) / 10.0, each(20, 30, 40))
  [way, number, sign, "weight", last] =
    contest(lift, weight).split(' ').list() else panic("a card has five words")
  size = F64(number.parse_digits(10) else panic("a size has only digits"))
  expect way == if lift <= -1.0 { "down" } else { "up" }
  expect lift <= (if way == "up" { size } else { -size }) < lift + 1.0
  expect (sign == "+") == (way == "down") and (sign == ">") == (lift > F64(weight))
  expect last == "{weight}"
}

test "each tick changes the time that's shown" (ticks: u32) {
  expect show_time(ticks) != show_time(Int(ticks) + 1)
}
