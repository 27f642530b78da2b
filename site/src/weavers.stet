// The six weavers, and the order in which the shuttle goes round them.

pub type Side = west | east

// A weaver's ledge is counted back from the rim.
pub table Weaver | title: Str | side: Side | ledge: Int | color: Literal {
  ama            | "Ama"      | :west      | 0          | "#ff5c9d"
  kofi           | "Kofi"     | :east      | 0          | "#ffc53d"
  bisi           | "Bisi"     | :west      | 1          | "#4fdcc8"
  tunde          | "Tunde"    | :east      | 1          | "#ff8a4c"
  nia            | "Nia"      | :west      | 2          | "#b5a2ff"
  sefu           | "Sefu"     | :east      | 2          | "#b4e25a"
}

pub fn Weaver.partners(self) -> List<Weaver> { Weaver.all.filter(other => other.side != @side) }

// The shuttle visits everyone once in a round.
pub const throws_a_round = 6

// Who throws to whom. It's kept as a ring of turns, and not as a catcher for each weaver, so that
// there's no way to write a route that splits in two and leaves someone out.
pub type Route { pub readonly turns: [Weaver; 6] }
  claim every weaver: Weaver { @turns.has(weaver) }
  claim every turn in 0..6 { (@turns[turn].side == :west) == (turn % 2 == 0) }
  // Ama always starts, so the same throws are always the same Route, however they were chosen.
  claim @turns[0] == :ama

pub fn Route.new() -> Route { Route { turns: [:ama, :kofi, :bisi, :tunde, :nia, :sefu] } }

// Throws are numbered from 0, and the numbers run on for ever in both directions.
pub fn Route.thrower(self, number: Int) -> Weaver { @turns[number.floor_mod(throws_a_round)] }

pub fn Route.turn_of(self, weaver: Weaver) -> Int {
  claim 0 <= result < 6 and @turns[result] == weaver

  @turns.find(weaver) else panic("everyone has a turn")
}

pub fn Route.catcher(self, thrower: Weaver) -> Weaver {
  claim result.side != thrower.side

  @thrower(@turn_of(thrower) + 1)
}

// Has one weaver throw to another, who trades turns with the old catcher. A throw that wouldn't
// cross the canyon is ignored.
pub fn Route.aim(edit self, thrower: Weaver, catcher: Weaver) {
  claim if thrower.side == catcher.side { self == old self } else { @catcher(thrower) == catcher }

  if thrower.side == catcher.side { return }
  var ring = copy @turns
  ring.swap(@turn_of(@catcher(thrower)), @turn_of(catcher))
  first = ring.find(:ama) else panic("everyone has a turn")
  for turn in 0..6 { @turns[turn] = ring[(first + turn) % 6] }
}

// Everyone but the chooser who throws to someone new, in the order that the shuttle reaches them.
pub fn Route.others_redirected(self, before: Route, chooser: Weaver) -> List<Weaver> {
  claim every weaver: Weaver {
    result.has(weaver) == (weaver != chooser and @catcher(weaver) != before.catcher(weaver))
  }

  others = [1, 2, 3, 4, 5].map(later => @thrower(@turn_of(chooser) + later))
  others.filter(weaver => @catcher(weaver) != before.catcher(weaver))
}
