// Flies many planes at once, in formations. Each gets exactly the score that it would get alone.
import ./flight { Plane, Score }
import ./formation { Flyer, Formation, Stage, lanes }

// This many formations fit in a core's fastest cache.
const most_formations = 16
const seats = most_formations * lanes

// Between bursts of this many steps, planes that are down give up their seats to new ones.
const burst_steps = 64

// A relay has one formation at each stage, though its first and last stage can share one.
const least_for_relay = 6

type Position = Int where 0 <= it < most_formations
type Formations = Int where 0 <= it <= most_formations

// Seats are numbered across all the formations' lanes.
type Seat = Int where 0 <= it < seats
type Seats = Int where 0 <= it <= seats

// The planes are in the first `flying` seats, with no gaps. `numbers` says which is in each.
type Squadron {
  formations: [Formation; most_formations] = [Formation.empty(); most_formations],
  numbers: [Size; seats] = [0; seats],
  flying: Seats = 0,
}

// The planes have to be ones that have just been thrown.
pub fn scores(planes: [Plane]) -> List<Score> {
  // This is the score that `flight.fly` gives.
  tested claim result.size == planes.size
  tested claim every i in 0..planes.size { result[i] == planes[i].at_rest().score() }

  var squadron = Squadron {}, results = List<Score>.filled(planes.size, :blew_up)
  var launched: Size = 0
  while launched < planes.size or squadron.flying > 0 {
    while launched < planes.size and squadron.flying < seats {
      squadron.launch(launched, planes[launched])
      launched += 1
    }

    squadron.fly_burst()

    // Going backward, the plane that moves into a seat has already been looked at.
    for position in reverse 0..squadron.in_use() {
      var stopped = squadron.formations[position].audit(burst_steps)
      while stopped != 0 {
        lane = lanes - 1 - stopped.leading_zeros()
        stopped ^= u16(1) << lane
        seat = position * lanes + lane
        if seat < squadron.flying {
          number = squadron.numbers[seat]
          results[number] = squadron.flyer(seat).score() else flight.fly(planes[number]).score
          squadron.remove(seat)
        }
      }
    }
  }

  results
}

fn Squadron.in_use(self) -> Formations { @flying.ceil_div(lanes) }
fn Squadron.flyer(self, seat: Seat) -> Flyer { @formations[seat / lanes].flyer(seat % lanes) }

fn Squadron.launch(edit self, number: Size, plane: Plane) {
  require @flying < seats

  @formations[@flying / lanes].put(@flying % lanes, Flyer.new(plane))
  @numbers[@flying] = number
  @flying += 1
}

// The last plane takes the seat.
fn Squadron.remove(edit self, seat: Seat) {
  require seat < @flying

  last = @flying - 1
  @formations[seat / lanes].put(seat % lanes, @flyer(last))
  @numbers[seat] = @numbers[last]
  @formations[last / lanes].clear(last % lanes)
  @flying = last
}

fn Squadron.fly_burst(edit self) {
  count = @in_use()
  for edit formation in @formations[..count] { formation.begin_burst() }
  if count >= least_for_relay {
    @fly_relay(count, burst_steps)
  } else {
    @fly_abreast(count, burst_steps)
  }
}

// A step is one long chain of operations, each waiting for the last. So in each turn of the main
// loop, seven formations are at seven different stages, and the core always has work that's ready.
simd fn Squadron.fly_relay(edit self, count: Formations, steps: Size) {
  require count >= least_for_relay, steps >= 1

  @run(:speed, 0, 6)
  @run(:airflow, 0, 5)
  @run(:attack, 0, 4)
  @run(:stall, 0, 3)
  @run(:coefficients, 0, 2)
  @run(:forces, 0, 1)

  // These are the formations that the stages have just been run on, in the stages' order.
  var at: [Position; 7] = [5, 4, 3, 2, 1, 0, 0]
  for _ in 6..steps * count {
    at = [if at[0] + 1 < count { at[0] + 1 } else { 0 }, at[0], at[1], at[2], at[3], at[4], at[5]]

    // Any order gives the same answers. This was the fastest, as it spreads out the divisions.
    @formations[at[3]].run(:stall)
    @formations[at[0]].run(:speed)
    @formations[at[2]].run(:attack)
    @formations[at[4]].run(:coefficients)
    @formations[at[1]].run(:airflow)
    @formations[at[5]].run(:forces)
    @formations[at[6]].run(:nose)
  }

  @run(:airflow, count - 1, count)
  @run(:attack, count - 2, count)
  @run(:stall, count - 3, count)
  @run(:coefficients, count - 4, count)
  @run(:forces, count - 5, count)
  @run(:nose, count - 6, count)
}

// With too few formations for a relay, they all go through the stages together. A step's first two
// stages overlap the end of the one before, and only change the workings.
simd fn Squadron.fly_abreast(edit self, count: Formations, steps: Size) {
  @run_both(:speed, :airflow, count)
  for _ in 0..steps {
    @run_both(:attack, :stall, count)
    @run(:coefficients, 0, count)
    @run_both(:forces, :speed, count)
    @run_both(:airflow, :nose, count)
  }
}

inline fn Squadron.run(edit self, stage: Stage, start: Formations, end: Formations) {
  for position in start..end { @formations[position].run(stage) }
}

inline fn Squadron.run_both(edit self, first: Stage, second: Stage, count: Formations) {
  for position in 0..count {
    @formations[position].run(first)
    @formations[position].run(second)
  }
}
