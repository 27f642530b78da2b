import ./design { Habit }

fn everyone_strolling(stroll: Stroll, rounds: Rounds) -> Design {
  Design { habits: [Habit { stroll, slack: 0 }; 6], rounds }
}

test "at the slowest stroll, the six keep an even file" {
  design = everyone_strolling(10, 3)
  expect Weaver.all.map(weaver => peg(design, weaver, 0)) == [0, 40, 80, 120, 160, 200]
  expect Weaver.all.map(weaver => peg(design, weaver, 1)) == [240, 280, 320, 360, 400, 440]
}

test "a quick weaver goes on ahead and doubles back" {
  // Four strolls of 20 paces are 60 paces out and 20 back.
  design = everyone_strolling(20, 4)
  paces = List.filled_by(7, round => peg(design, :ama, round - 1) / pace)
  expect paces == [20, 0, 20, 40, 60, 40, 60]
}
