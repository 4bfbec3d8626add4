test "each arrangement's name reads back as itself" {
  for (name, named) in catalog {
    expect Arrangement.read(name) == named
    expect "{named}" == name
  }
}

test "a drop with no name is written as a fraction in its lowest terms" {
  dropped = Arrangement { style: :straight, drop: Drop { numerator: 2, parts: 5 } }
  expect Arrangement.read(each("2/5-drop", "4/10-drop")) == dropped
  expect "{dropped}" == "2/5-drop" and dropped.columns() == 5
  expect Arrangement.read("3/6-drop") == Arrangement.read("half-drop")
}

test "a drop has to be a proper fraction" {
  text = each("", "drop", "2-drop", "0/3-drop", "3/3-drop", "1/0-drop", "-1/2-drop", "2/5")
  expect Arrangement.read(text) is none
  expect Arrangement.read("1/9999999999-drop") is none
}

test "poses alternate on both sides of the first copy" {
  pinwheel = Arrangement { style: :quarter_turn }
  expect pinwheel.pose(0, 0) == :upright and pinwheel.pose(-2, 4) == :upright
  expect pinwheel.pose(-1, 0) == :clockwise and pinwheel.pose(0, -1) == :counterclockwise
}
