// Why each formation gets a whole burst's stages in order, however they're overlapped.
part of squadron

spec fn Squadron.seated(self, seat: Seat) -> Flyer {
  @formations[seat / lanes].flyers()[seat % lanes]
}

spec fn Squadron.only_changes(self, before: Squadron, seat: Seat) -> Bool {
  every k in 0..seats {
    k == seat or (identical(@seated(k), before.seated(k)) and @numbers[k] == before.numbers[k])
  }
}

// Each plane in the air is one that's been launched, and is bound for the score that it's due.
spec fn Squadron.is_on_course<H: Hangar>(self, hangar: H, start: Size, launched: Size) -> Bool {
  start + launched <= 2 * most_planes and every seat in 0..@flying {
    @numbers[seat] < launched
      and @seated(seat).is_bound_for(score_due(hangar, start + @numbers[seat]))
  }
}

// Each plane that's been launched has its score, or is in the air.
spec fn Squadron.accounts_for<H: Hangar>(
  self,
  hangar: H,
  start: Size,
  scores: [Score],
  launched: Size,
) -> Bool {
  launched <= scores.size and start + launched <= most_planes and every i in 0..launched {
    scores[i] == score_due(hangar, start + i) or any seat in 0..@flying { @numbers[seat] == i }
  }
}

// Unless a new formation is due, the next planes are waiting in their lanes.
spec fn holds_the_next<H: Hangar>(
  waiting: Formation,
  hangar: H,
  start: Size,
  launched: Size,
) -> Bool {
  start + launched <= most_planes
    and (launched % lanes == 0 or every lane in 0..lanes {
      waiting.flyers()[lane]
        .is_bound_for(score_due(hangar, start + launched - launched % lanes + lane))
    })
}

spec fn Squadron.has_run(self, start: Squadron, position: Position, stages: Int) -> Bool {
  identical(@formations[position].flyers(), all_staged(start.formations[position].flyers(), stages))
}

spec fn after_if(is_run: Bool, flyers: [Flyer], stage: Stage) -> [Flyer] {
  if is_run { all_after(flyers, stage) } else { flyers }
}

// Each of the relay's formations is the one before the last, going round. The last stage's is left
// out, since it drops out of the line at the next turn.
spec fn is_in_line(at: [Position; stage_count], count: Int) -> Bool {
  at[0] < count and every k in 1..stage_count - 1 {
    at[k] == if at[0] >= k { at[0] - k } else { at[0] - k + count }
  }
}

// Returns how many stages formation `p` has run, when `leader` has just begun this step.
spec fn relay_stages(count: Int, step: Int, leader: Int, p: Int) -> Int {
  if p <= leader {
    stage_count * step + min(leader - p + 1, stage_count)
  } else {
    stage_count * (step - 1) + min(leader + count - p + 1, stage_count)
  }
}

spec fn after_turn(flyers: [Flyer], at: [Position; stage_count], p: Int) -> [Flyer] {
  opaque

  var now = after_if(p == at[5], flyers, :forces)
  now = after_if(p == at[3], now, :stall)
  now = after_if(p == at[4], now, :coefficients)
  now = after_if(p == at[0], now, :speed)
  now = after_if(p == at[2], now, :attack)
  now = after_if(p == at[1], now, :airflow)
  after_if(p == at[6], now, :nose)
}

proof fn a_turn_keeps_order(
  start: [Flyer],
  count: Int,
  step: Int,
  was: [Position; stage_count],
  at: [Position; stage_count],
  p: Int,
) {
  spec last_step = if at[0] == 0 { step - 1 } else { step }
  spec stages = relay_stages(count, last_step, was[0], p)

  require count >= least_for_relay, 0 <= p < count, is_in_line(was, count)
  require last_step > 0 or (last_step == 0 and was[0] >= stage_count - 2)
  require at[0] == if was[0] + 1 < count { was[0] + 1 } else { 0 }
  require every k in 1..stage_count { at[k] == was[k - 1] }

  claim identical(
    after_turn(all_staged(start, stages), at, p),
    all_staged(start, relay_stages(count, step, at[0], p)),
  )
}

// `begun` is how many stages of its last step a formation has run, or more if it has run them all.
spec fn after_finish(flyers: [Flyer], begun: Int) -> [Flyer] {
  opaque

  var now = after_if(begun <= 1, flyers, :airflow)
  now = after_if(begun <= 2, now, :attack)
  now = after_if(begun <= 3, now, :stall)
  now = after_if(begun <= 4, now, :coefficients)
  now = after_if(begun <= 5, now, :forces)
  after_if(begun <= 6, now, :nose)
}

proof fn the_finish_ends_the_step(start: [Flyer], step: Int, begun: Int) {
  require step >= 0, begun >= 1

  claim identical(
    after_finish(all_staged(start, stage_count * step + min(begun, stage_count)), begun),
    all_staged(start, stage_count * step + stage_count),
  )
}
