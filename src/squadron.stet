// Flies many planes at once, in formations. Each gets exactly the score that it would get alone.
part squadron_proofs

import ./design { lanes }
import ./flight { Plane, Score }
import ./flyer { Flyer, Stage, a_burst_keeps_its_course, early_stages, stage_count }
import ./formation { Formation, all_after, all_staged }

// This many formations fit in a core's fastest cache.
const most_formations = 16
const seats = most_formations * lanes

// This leaves a number for every throw of every trial.
const most_planes = 1 << 40

// Between bursts of this many steps, planes that are down give up their seats to new ones.
const burst_steps = 64
const burst_stages = stage_count * burst_steps

// A relay has one formation at each stage, though its first and last stage can share one.
const least_for_relay = stage_count - 1

type Position = Int where 0 <= it < most_formations
type Formations = Int where 0 <= it <= most_formations

// Seats are numbered across all the formations' lanes.
type Seat = Int where 0 <= it < seats
type Seats = Int where 0 <= it <= seats

// The planes are in the first `flying` seats, with no gaps. `numbers` says which is in each.
type Squadron {
  formations: [Formation; most_formations] = [Formation.empty(); most_formations],
  numbers: [Size; seats] = [0; seats],
  flying: Seats = 0,
}

// Makes the plane that has any number.
pub trait Hangar {
  plane(self, number: Size) -> Plane

  // Fills a formation with the plane that has this number, and those after it.
  line_up(self, first: Size, edit formation: Formation)
    require first <= 2 * most_planes
    claim every lane in 0..lanes {
      identical(formation.flyers()[lane], Flyer.new(@plane(first + lane)))
    }
}

// This is the score that `flight.fly` gives the plane.
pub spec fn score_due<H: Hangar>(hangar: H, number: Size) -> Score {
  hangar.plane(number).at_rest().score()
}

// Flies the planes from number `start` on, and fills in their scores. Planes are only made as
// there's room for them.
pub fn fly_all<H: Hangar>(hangar: H, start: Size, edit scores: [Score]) {
  require start + scores.size <= most_planes
  claim every i in 0..scores.size { scores[i] == score_due(hangar, start + i) }

  count = scores.size
  if count == 0 { return }

  // Similar planes land together, so the squadron is sized to avoid a last wave of only a few.
  waves = count.ceil_div(seats)
  var launched: Size = min(count, count.ceil_div(waves).round_up(lanes))
  var squadron = Squadron.lined_up(hangar, start, launched), waiting = Formation.empty()
  while squadron.flying > 0 {
    invariant launched <= count and squadron.is_on_course(hangar, start, launched)
    invariant squadron.accounts_for(hangar, start, scores, launched)

    stopped = squadron.fly_burst()

    // Going backward, a plane that's moved up from the last seat has already been looked at.
    for position in reverse 0..squadron.in_use() {
      var left = stopped[position]
      while left != 0 {
        invariant launched <= count and squadron.is_on_course(hangar, start, launched)
        invariant squadron.accounts_for(hangar, start, scores, launched)
        invariant launched == count or holds_the_next(waiting, hangar, start, launched)

        lane = lanes - 1 - left.leading_zeros()
        left ^= u16(1) << lane
        seat = position * lanes + lane
        if seat >= squadron.flying { continue }

        scores[squadron.numbers[seat]] = squadron.score(seat, hangar, start)
        if launched == count {
          squadron.remove(seat)
          continue
        }

        if launched % lanes == 0 { hangar.line_up(start + launched, edit waiting) }
        squadron.put(seat, launched, waiting.flyer(launched % lanes))
        launched += 1
      }
    }
  }
}

fn Squadron.lined_up<H: Hangar>(hangar: H, start: Size, count: Seats) -> Squadron {
  require start <= most_planes
  claim result.flying == count and result.is_on_course(hangar, start, count)
  claim every seat in 0..count { result.numbers[seat] == seat }

  var squadron = Squadron { flying: count }
  for position in 0..squadron.in_use() {
    hangar.line_up(start + position * lanes, edit squadron.formations[position])
  }

  for seat in 0..count { squadron.numbers[seat] = seat }
  for seat in count..squadron.in_use() * lanes { squadron.clear(seat) }

  squadron
}

// A flight that's in doubt is flown again by the plain code.
inline fn Squadron.score<H: Hangar>(self, seat: Seat, hangar: H, start: Size) -> Score {
  spec due = score_due(hangar, start + @numbers[seat])
  require start + @numbers[seat] < most_planes
  claim if @seated(seat).is_bound_for(due) { result == due }

  @flyer(seat).score() else flight.fly(hangar.plane(start + @numbers[seat])).score
}

fn Squadron.in_use(self) -> Formations { @flying.ceil_div(lanes) }

inline fn Squadron.flyer(self, seat: Seat) -> Flyer {
  claim identical(result, @seated(seat))

  @formations[seat / lanes].flyer(seat % lanes)
}

fn Squadron.clear(edit self, seat: Seat) {
  claim @flying == old @flying and @numbers == old @numbers and @only_changes(old self, seat)

  @formations[seat / lanes].clear(seat % lanes)
}

inline fn Squadron.put(edit self, seat: Seat, number: Size, flyer: Flyer) {
  claim identical(@seated(seat), flyer) and @numbers[seat] == number
  claim @flying == old @flying and @only_changes(old self, seat)

  @formations[seat / lanes].put(seat % lanes, flyer)
  @numbers[seat] = number
}

// The last plane takes the seat.
fn Squadron.remove(edit self, seat: Seat) {
  require seat < @flying
  claim @flying == old @flying - 1
  claim every k in 0..@flying {
    spec was = if k == seat { @flying } else { k }
    identical(@seated(k), (old self).seated(was)) and @numbers[k] == (old self).numbers[was]
  }

  @flying -= 1
  if seat != @flying { @put(seat, @numbers[@flying], @flyer(@flying)) }
  @clear(@flying)
}

// Returns each formation's audit.
simd fn Squadron.fly_burst(edit self) -> [u16; most_formations] {
  claim @flying == old @flying and @numbers == old @numbers
  claim every seat in 0..@flying {
    every due: Score {
      if (old self).seated(seat).is_bound_for(due) { @seated(seat).is_bound_for(due) }
    }
  }

  count = @in_use()
  spec var stages = burst_stages
  match count {
    1 => @fly_few<1>()
    2 => @fly_few<2>()
    _ if count < least_for_relay => {
      @fly_abreast(count)
      spec stages += early_stages  // It has already begun the next step.
    }
    else => @fly_relay(count)
  }

  var stopped = [u16(0); most_formations]
  for position in 0..count { stopped[position] = @formations[position].audit(burst_steps) }

  prove every seat in 0..@flying {
    every due: Score {
      if (old self).seated(seat).is_bound_for(due) { @seated(seat).is_bound_for(due) }
    }
  } by {
    a_burst_keeps_its_course((old self).seated(seat), burst_steps, stages)
  }

  stopped
}

// A step is one long chain of operations, each waiting for the last. So in each turn of the main
// loop, seven formations are at seven different stages, and the core always has work that's ready.
simd fn Squadron.fly_relay(edit self, count: Formations) {
  require count >= least_for_relay
  claim every p in 0..count { @has_run(old self, p, burst_stages) }

  @start_relay()

  // These are the formations that the stages have just been run on, in the stages' order.
  var at: [Position; stage_count] = [5, 4, 3, 2, 1, 0, 0]
  spec var step = 0
  for turn in stage_count - 1..burst_steps * count {
    invariant step >= 0 and turn == step * count + at[0] + 1
    invariant is_in_line(at, count)
    invariant every p in 0..count { @has_run(old self, p, relay_stages(count, step, at[0], p)) }

    spec was = at
    spec step += if at[0] + 1 < count { 0 } else { 1 }
    at = [if at[0] + 1 < count { at[0] + 1 } else { 0 }, at[0], at[1], at[2], at[3], at[4], at[5]]
    @take_turn(at)
    prove every p in 0..count { @has_run(old self, p, relay_stages(count, step, at[0], p)) } by {
      a_turn_keeps_order((old self).formations[p].flyers(), count, step, was, at, p)
    }
  }

  prove step == burst_steps - 1 and at[0] == count - 1
  @finish_relay(count)
  prove every p in 0..count { @has_run(old self, p, burst_stages) } by {
    the_finish_ends_the_step((old self).formations[p].flyers(), burst_steps - 1, count - p)
  }
}

// Staggers the first formations, so that each is one stage behind the one before. Here and below
// the stages are written out, since a call only compiles to one stage's code if its stage is a
// constant.
inline fn Squadron.start_relay(edit self) {
  claim every p in 0..most_formations { @has_run(old self, p, max(stage_count - 1 - p, 0)) }

  prove every p in 0..most_formations { @has_run(old self, p, 0) }
  @run_on_range(:speed, 0, 6)
  @run_on_range(:airflow, 0, 5)
  @run_on_range(:attack, 0, 4)
  @run_on_range(:stall, 0, 3)
  @run_on_range(:coefficients, 0, 2)
  @run_on_range(:forces, 0, 1)
}

inline fn Squadron.take_turn(edit self, at: [Position; stage_count]) {
  claim every p in 0..most_formations {
    identical(@formations[p].flyers(), after_turn((old self).formations[p].flyers(), at, p))
  }

  // Any order gives the same answers. This was the fastest, as it spreads out the divisions.
  @run_on_one(:forces, at[5])
  @run_on_one(:stall, at[3])
  @run_on_one(:coefficients, at[4])
  @run_on_one(:speed, at[0])
  @run_on_one(:attack, at[2])
  @run_on_one(:airflow, at[1])
  @run_on_one(:nose, at[6])
}

// Runs the stages that the last formations still need to end their step.
inline fn Squadron.finish_relay(edit self, count: Formations) {
  require count >= least_for_relay
  claim every p in 0..count {
    identical(@formations[p].flyers(), after_finish((old self).formations[p].flyers(), count - p))
  }

  @run_on_range(:airflow, count - 1, count)
  @run_on_range(:attack, count - 2, count)
  @run_on_range(:stall, count - 3, count)
  @run_on_range(:coefficients, count - 4, count)
  @run_on_range(:forces, count - 5, count)
  @run_on_range(:nose, count - 6, count)
}

// With too few formations for a relay, they all go through the stages together. A step's early
// stages overlap the end of the one before, so a burst ends with those of one step more.
simd fn Squadron.fly_abreast(edit self, count: Formations) {
  claim every p in 0..count { @has_run(old self, p, burst_stages + early_stages) }

  @run_two_stages(:speed, :airflow, count)
  for step in 0..burst_steps {
    invariant every p in 0..count { @has_run(old self, p, stage_count * step + early_stages) }

    @run_two_stages(:attack, :stall, count)
    @run_on_range(:coefficients, 0, count)
    @run_two_stages(:forces, :speed, count)
    @run_two_stages(:airflow, :nose, count)
  }
}

// One or two formations can't keep a core busy, so all that counts is the length of a step's chain.
// It's shortest with local copies, which stay in registers.
simd fn Squadron.fly_few<count>(edit self) {
  claim every p in 0..count { @has_run(old self, p, burst_stages) }

  var few = [@formations[0]; count]
  for position in 1..count { few[position] = @formations[position] }
  for step in 0..burst_steps {
    invariant every p in 0..count {
      identical(few[p].flyers(), all_staged(@formations[p].flyers(), stage_count * step))
    }

    run_on_copies(:speed, edit few)
    run_on_copies(:airflow, edit few)
    run_on_copies(:attack, edit few)
    run_on_copies(:stall, edit few)
    run_on_copies(:coefficients, edit few)
    run_on_copies(:forces, edit few)
    run_on_copies(:nose, edit few)
  }

  for position in 0..count { @formations[position] = few[position] }
}

// Runs a stage on the formations from `start` up to `end`. The three functions below are the same
// job in the shapes that the hot loops need.
inline fn Squadron.run_on_range(edit self, stage: Stage, start: Formations, end: Formations) {
  claim every p in 0..most_formations {
    identical(
      @formations[p].flyers(),
      after_if(start <= p < end, (old self).formations[p].flyers(), stage),
    )
  }

  for position in start..end { @formations[position].run(stage) }
}

// This has no loop, so a relay's whole turn is straight code, whose stages a core can overlap.
inline fn Squadron.run_on_one(edit self, stage: Stage, position: Position) {
  claim every p in 0..most_formations {
    identical(
      @formations[p].flyers(),
      after_if(p == position, (old self).formations[p].flyers(), stage),
    )
  }

  @formations[position].run(stage)
}

// Runs both on each of the first `count` formations in one pass, so that they share what it loads.
inline fn Squadron.run_two_stages(edit self, first: Stage, second: Stage, count: Formations) {
  claim every p in 0..count {
    identical(
      @formations[p].flyers(),
      all_after(all_after((old self).formations[p].flyers(), first), second),
    )
  }

  for position in 0..count {
    @formations[position].run(first)
    @formations[position].run(second)
  }
}

// This takes `fly_few`'s local copies, whose number is known as the program is built.
inline fn run_on_copies<count>(stage: Stage, edit few: [Formation; count]) {
  claim every p in 0..count {
    identical(few[p].flyers(), all_after((old few)[p].flyers(), stage))
  }

  for position in 0..count { few[position].run(stage) }
}
