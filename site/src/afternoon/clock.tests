import ./moves { Move }

expect [0, 7199, tea, tools_down].map(time_of_day) == ["1:00 pm", "2:59 pm", "3:00 pm", "6:00 pm"]

test "a turn takes longer for each stone that's rejected, and nobody works through tea" {
  quick = Turn { move: Move { stone: 0, column: 0 }, rejected: [], course: 0, is_rushed: false }
  timed = schedule([quick, Turn { ..quick, rejected: [1, 2] }, quick], 2, 10)
  expect timed.map(turn => (turn.starts, turn.ends)) == [(0, 1800), (1800, 7200), (8400, 17_400)]
}
