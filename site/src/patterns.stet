// Designs to start from.
import ./design { Design, Habit, Slack, Stroll }

fn hang(stroll: Stroll, slack: Slack) -> Habit { Habit { stroll, slack } }

fn lob(stroll: Stroll, slack: Slack) -> Habit { Habit { stroll, slack, lobs: true } }

pub const first_design = Design {
  habits: [hang(10, 18), lob(14, 12), hang(16, 8), lob(10, 16), hang(12, 20), hang(16, 4)],
}
