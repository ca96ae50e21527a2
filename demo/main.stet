// Plans a delivery round. The rule of thumb is to drive to the nearest stop that's left, which is
// usually right, but tends to leave a stop or two stranded.
import departures { Search, Solution }

data Stop { name: Text, x: Int, y: Int }

const depot = Stop { name: "Depot", x: 0, y: 0 }

const deliveries: List<Stop> = [
  Stop { name: "Bakery", x: 2, y: 1 },
  Stop { name: "Chapel", x: 5, y: 2 },
  Stop { name: "Farm", x: -4, y: 3 },
  Stop { name: "Garage", x: 8, y: 4 },
  Stop { name: "Harbor", x: 6, y: -5 },
  Stop { name: "Inn", x: 9, y: 8 },
  Stop { name: "Library", x: 6, y: 10 },
  Stop { name: "Mill", x: 15, y: 7 },
  Stop { name: "Orchard", x: 2, y: 11 },
  Stop { name: "Quarry", x: 7, y: 16 },
  Stop { name: "School", x: -1, y: 7 },
]

// A state of the search: where the van is, and what it has left to do.
data Trip { at: Stop, left: List<Stop>, blocks: Int = 0 }

fn blocks_between(a: Stop, b: Stop) -> Int { (a.x - b.x).abs() + (a.y - b.y).abs() }

fn Trip.drive_to(self, stop: Stop) -> Trip {
  left = @left.filter(other => other != stop)
  Trip { at: stop, left, blocks: @blocks + blocks_between(@at, stop) }
}

fn nearest_first(trip: Trip) -> List<Trip> {
  trip.left.sorted_by(stop => blocks_between(trip.at, stop)).map(stop => trip.drive_to(stop))
}

fn round_trip_blocks(trip: Trip) -> Int { trip.blocks + blocks_between(trip.at, depot) }

// Every finished trip has a score. None would mark a dead end.
fn score(trip: Trip) -> Int? { round_trip_blocks(trip) }

// The van has yet to get home by way of each stop that's left, so no round can be shorter.
fn fewest_blocks(trip: Trip) -> Int {
  ways_home = trip.left.map(stop => blocks_between(trip.at, stop) + blocks_between(stop, depot))
  trip.blocks + (ways_home.max() else blocks_between(trip.at, depot))
}

fn search_for_shortest() -> Search<Trip> {
  start = Trip { at: depot, left: deliveries }
  departures.minimize(start, nearest_first, score, bound_of: fewest_blocks)
}

fn print_solution(solution: Solution<Trip>) {
  count = solution.departures.size.with_noun("departure", "departures")
  Console.print("{round_trip_blocks(solution.state)} blocks, with {count}")
  for place in solution.departures {
    Console.print("  stop {place.depth + 1}: {place.chosen.at.name}, not {place.advised.at.name}")
  }
}

fn main() {
  var search = search_for_shortest()
  while search.next() is some(solution) { print_solution(solution) }

  (steps, pruned) = (search.steps.with_commas(), search.pruned.with_commas())
  Console.print("\nThat round is the shortest. The search took {steps} steps, and pruned {pruned}.")

  Console.print("\nWhere the nearest stop was most often passed over:")
  for spot in search.trouble_spots().first_items(3) {
    rounds = spot.departed + spot.followed
    Console.print("  stop {spot.depth + 1}, in {spot.departed} of {rounds} rounds")
  }
}
