import ./samples { eastward, wall }

fn across(x: Int, height: Int) -> Wall { wall((x, -50), (x, 50), height) }

fn loss(walls: [Wall]) -> Text {
  (10.0 * (1.0 / fraction_passed(longest_detour(walls, eastward()))).log10()).to_fixed(1)
}

test "a clear path loses nothing" {
  expect loss([]) == "0.0"
  expect loss([across(10, 2), across(30, 9)]) == "0.0"
}

test "a wall takes off what Maekawa's formula says" {
  // The detour is sqrt(10^2 + 4^2) + 10 - sqrt(20^2 + 4^2), and 10 log(3 + 40 * 0.3743 / 0.68)
  // is 14.
  expect longest_detour([across(10, 4)], eastward()) == 374_252
  expect loss([across(10, 4)]) == "14.0"
}

test "a wall that barely interrupts the path takes off 4.8 dB, and none takes off more than 20" {
  expect loss([Wall { ..across(10, 2), height: 2001 }]) == "4.8"
  expect loss([across(10, 100), across(15, 100)]) == "20.0"
}

test "only the wall with the longest detour counts" {
  expect loss([across(12, 3), across(10, 4), across(11, 3)]) == "14.0"
}
