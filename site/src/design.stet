// The settings, which are all that a cloth depends on.
import ./fillings { Fillings }
import ./palettes { NamedPalette, Palette }
import ./weavers { Route, Weaver }

pub const least_stroll = 10
pub const most_stroll = 20
pub const most_slack = 24

// The paces that a weaver walks from one catch to the next.
pub type Stroll = Int where least_stroll <= it <= most_stroll

// How far the middle of a throw bows from a straight line, in hands.
pub type Slack = Int where 0 <= it <= most_slack

// How often the shuttle goes round the six before the pattern begins again.
pub type Rounds = Int where 2 <= it <= 4

// Slack hangs down the gorge, unless the weaver lobs the shuttle, and then it arches up.
pub data Habit { stroll: Stroll, slack: Slack, lobs: Bool = false }

// The habits are in the order of `Weaver.all`.
pub data Design {
  habits: [Habit; 6],
  route: Route = Route(),
  rounds: Rounds = 2,
  palette: Palette = NamedPalette.market.palette(),
  fillings: Fillings = Fillings {},
}

pub fn Design.habit(self, weaver: Weaver) -> edit Habit { @habits[Int(weaver)] }
