test "a screen draws by the cube of its room, and nothing when it's blocked or shut" {
  draws = [0, 3, 5, 6].map(stuck => Screen { stuck, is_shut: false }.draw())
  expect draws == [216, 27, 1, 0]
  expect Screen { stuck: 0, is_shut: true }.draw() == 0
}

test "equal screens share the bay equally" {
  expect [0, 111, 112, 500, 999].map(at => destination([8; 9], at)) == [0, 0, 1, 4, 8]
}

test "a clear screen takes jellyfish from far across the bay" {
  draws: List<Size> = [1, 1, 1, 1, 1, 1, 92, 1, 1]
  expect [59, 60, 979, 980].map(at => destination(draws, at)) == [5, 6, 6, 7]
}

test "nothing is carried to a screen that draws no water" {
  draws: List<Size> = [0, 8, 0, 0, 0, 0, 0, 8, 0]
  expect [0, 499, 500, 999].map(at => destination(draws, at)) == [1, 1, 7, 7]
  expect destination([0; 9], 500) is none
}
