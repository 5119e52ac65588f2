// A program that uses the package, first with clocks and then with a relation of its own.

import labels { Contradiction, Edge }
import labels/offset { Offset }
import labels/relation { Relation, is_lawful }

fn runs_ahead(clock: Str, of: Str, seconds: Int) -> Edge<Text, Offset> {
  Edge { from: of, to: clock, relation: Offset(seconds) }
}

fn compare_clocks() {
  var readings: List<Edge<Text, Offset>> = [
    runs_ahead("tower", of: "station", seconds: 5),
    runs_ahead("school", of: "tower", seconds: -2),
    runs_ahead("school", of: "station", seconds: 3),
    runs_ahead("harbor", of: "tower", seconds: 10),
    runs_ahead("harbor", of: "school", seconds: 21),
    runs_ahead("harbor", of: "station", seconds: 15),
    runs_ahead("galley", of: "bridge", seconds: 1),
  ]

  if labels.solve(readings) is :contradiction(found) {
    print_contradiction(found)
    if found.culprits.first() is some(culprit) { _ = readings.remove(culprit) }
  }

  var outcome = labels.solve(readings)
  if edit outcome is :consistent(clocks) {
    clocks.set_anchor("tower")
    for piece in clocks.pieces() {
      for clock in piece {
        if clocks.anchor(clock) is some(anchor) and clocks.value(clock) is some(offset) {
          Console.print("{clock} is {offset} from {anchor}")
        }
      }
    }

    if clocks.relation("tower", "galley") is none {
      Console.print("tower and galley are unrelated")
    }

    // A time signal shows that the harbor's clock is 20 seconds fast.
    clocks.set_known([("harbor", Offset(20))])
    for clock in ["school", "galley"] {
      if clocks.rests_on_known(clock) and clocks.value(clock) is some(offset) {
        Console.print("{clock} is {offset} from the true time")
      } else {
        Console.print("{clock} can't be compared with the true time")
      }
    }
  }
}

// With two wrong readings, no single one is a culprit, so `solve` couldn't say what to drop.
fn sift_clocks() {
  readings: List<Edge<Text, Offset>> = [
    runs_ahead("tower", of: "station", seconds: 50),
    runs_ahead("school", of: "station", seconds: 3),
    runs_ahead("school", of: "tower", seconds: -2),
    runs_ahead("harbor", of: "station", seconds: 15),
    runs_ahead("harbor", of: "tower", seconds: 10),
    runs_ahead("galley", of: "harbor", seconds: 1),
    runs_ahead("galley", of: "school", seconds: 31),
  ]

  match labels.sift(readings, trusted: [1, 3, 5]) {
    :sifted(found) => for position in found.set_aside {
      why = found.explain(position) else continue
      Console.print(
        "Reading {position} is set aside: a loop of {why.steps.size} comes to {why.net}."
      )
    }
    :contradiction(found) => print_contradiction(found)
  }
}

// How a square tile lies: perhaps flipped, and then turned clockwise. A flip reverses the turns
// that came before it, so the order of composition matters.
data Pose { is_flipped: Bool, quarters: Int } where 0 <= quarters < 4

Pose is Relation {
  fn identity() -> Pose { Pose { is_flipped: false, quarters: 0 } }

  fn then(self, next: Pose) -> Pose {
    earlier = if next.is_flipped { -@quarters } else { @quarters }
    Pose {
      is_flipped: @is_flipped != next.is_flipped,
      quarters: (earlier + next.quarters).floor_mod(4),
    }
  }

  fn inverse(self) -> Pose {
    if @is_flipped {
      self
    } else {
      Pose { is_flipped: false, quarters: (-@quarters).floor_mod(4) }
    }
  }
}

pub proof fn poses_are_lawful() { claim is_lawful<Pose>() }

Pose is Shown {
  fn text(self) -> Text {
    "{if @is_flipped { "flip, " } else { "" }}turn {@quarters * 90}°"
  }
}

// Flipping and then turning doesn't lead where turning and then flipping does.
fn compare_tiles() {
  flip = Pose { is_flipped: true, quarters: 0 }
  turn = Pose { is_flipped: false, quarters: 1 }
  tiles: List<Edge<Text, Pose>> = [
    Edge { from: "a", to: "b", relation: flip },
    Edge { from: "b", to: "d", relation: turn },
    Edge { from: "a", to: "c", relation: turn },
    Edge { from: "c", to: "d", relation: flip },
  ]

  if labels.solve(tiles) is :contradiction(found) { print_contradiction(found) }
}

fn print_contradiction<R: Relation + Shown>(found: Contradiction<Text, R>) {
  Console.print("This loop comes to {found.net}:")
  for step in found.steps {
    Console.print("  edge {step.edge}: {step.from} to {step.to} is {step.relation}")
  }

  Console.print("Removing any one of the edges {found.culprits} would settle it.")
}

fn main() {
  compare_clocks()
  Console.print("")
  sift_clocks()
  Console.print("")
  compare_tiles()
}
