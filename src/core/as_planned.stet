// Proofs that an operator who logs a plan's next step gets just what the planner worked out. The
// books accept the step, lose nothing, and leave every tank as the plan's next step expects it.
import ./blend { Blend, Draw, drawn }
import ./milk { Grams, max_grams }
import ./movement { Flow, Movement, can_draw, nothing, pack, separate }
import ./schedule { Run, Schedule, Step }
import ./tank { Tank, have_own_ids, tank_in }

// What a route makes of a tank's id and a mass.
spec fn flow(tanks: [Tank], id: Int, grams: Grams) -> Flow {
  Flow { tank: tank_in(tanks, id), grams }
}

// Whether saving this movement turns the first tanks into the second.
spec fn turns(moved: Movement, before: [Tank], after: [Tank]) -> Bool {
  (every change in moved.changes {
    tank_in(after, change.tank.id) == Tank { ..change.tank, contents: change.after }
  })
    and every id: Int {
      (any change in moved.changes { change.tank.id == id })
        or tank_in(after, id) == tank_in(before, id)
    }
}

pub proof fn run_is_booked_as_planned(plan: Schedule, at: Size, run: Run) {
  require have_own_ids(plan.start), at < plan.steps.size, plan.steps[at] == Step.separate(run)
  claim {
    before = plan.stages[at]
    moved = separate(
      flow(before, run.from_tank_id, run.grams),
      flow(before, run.separator.skim_tank_id, run.skim_grams),
      flow(before, run.separator.cream_tank_id, run.cream_grams),
      run.separator.skim_fat_percent,
    )
    moved.lost == nothing and turns(moved, before, plan.stages[at + 1])
  }

  prove run.leads(plan.stages[at], plan.stages[at + 1])
}

pub proof fn batch_is_booked_as_planned(plan: Schedule, at: Size, made: Blend, flows: [Flow]) {
  require have_own_ids(plan.start), at < plan.steps.size, plan.steps[at] == Step.blend(made)
  require flows == made.draws.map(draw => flow(plan.stages[at], draw.tank_id, draw.grams))

  // That's just when `pack` accepts a batch.
  claim can_draw(flows) and flows.sum(each => each.grams) <= max_grams
  claim if pack(flows, none) returns moved {
    moved.made.grams == made.order.grams
      and moved.made.fat == made.milk.fat
      and moved.made.protein == made.milk.protein
      and moved.lost == nothing
      and turns(moved, plan.stages[at], plan.stages[at + 1])
  }

  (before, after) = (plan.stages[at], plan.stages[at + 1])
  prove made.leads(before, after)
  prove flows.sum(each => each.grams) == made.order.grams
  prove flows.sum(each => each.milk().fat) == made.milk.fat
  prove flows.sum(each => each.milk().protein) == made.milk.protein
  prove every draw in made.draws { drawn(made.draws, draw.tank_id) == draw.grams } by {
    drawn_once(made.draws)
  }

  if pack(flows, none) returns moved {
    prove every i, change in moved.changes {
      change.tank == tank_in(before, made.draws[i].tank_id)
        and change.after == change.tank.divided(made.draws[i].grams).1
    }

    prove every i, change in moved.changes {
      tank_in(after, change.tank.id) == Tank { ..change.tank, contents: change.after }
    }

    prove every id: Int {
      (any change in moved.changes { change.tank.id == id }) or drawn(made.draws, id) == 0
    } by {
      if made.draws.find_where(draw => draw.tank_id == id) is some(i) {
        prove moved.changes[i].tank.id == id
      }
    }
  }
}

proof fn drawn_once(draws: [Draw]) {
  require every i in 0..draws.size, j in 0..i { draws[i].tank_id != draws[j].tank_id }
  claim every draw in draws { drawn(draws, draw.tank_id) == draw.grams }
}
