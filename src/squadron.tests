import random
import ./samples { Defect, Dials, dialed, glider, spoiled }

fn plain_scores(planes: [Plane]) -> List<Score> { planes.map(plane => flight.fly(plane).score) }

test "planes score as they do alone" (designs: List<Dials>) {
  planes = designs.map(dials => Plane.thrown(dialed(dials)))
  expect scores(planes) == plain_scores(planes)
}

test "lanes are reused, and a flight that blows up doesn't disturb its neighbours" {
  var rng = random.new(1), planes = Defect.all.map(defect => spoiled(defect))
  planes.push(Plane.thrown(glider()))
  count = each(lanes - 1, lanes, lanes + 1, 5 * lanes, 5 * lanes + 1, seats + 2 * lanes + 5)
  while planes.size < count {
    var dials: Dials = [0; 12]
    for edit dial in dials { dial = u8(rng.below(256)) }
    planes.push(Plane.thrown(dialed(dials)))
  }

  rng.shuffle(edit planes)
  expect scores(planes) == plain_scores(planes)
}

expect scores([]).is_empty()
