// The steps of a plan. Only this module can add one, so whatever the planner tries, no step draws
// more than its tank holds by then.
import json { Json }
import sql { Row }
import ./blend { Blend, Draw, Mix, Order, drawn, held }
import ./milk { Grams, Milk, Percent, is_sum, whole_units }
import ./tank { Tank, finds_each, have_own_ids, tank_in }

// How the separator is set, and where its two outlets lead.
pub data Separator {
  skim_tank_id: Int,
  skim_fat_percent: Percent,
  cream_tank_id: Int,
  cream_fat_percent: Percent,
} where skim_fat_percent < cream_fat_percent, "has to make cream that's richer than its skim"

pub Separator is Json
pub Separator is Row

// Returns the skim and the cream, or none if the feed isn't between the two in richness.
pub fn Separator.split(self, feed: Milk) -> (Milk, Milk)? {
  // The skim is under its setting by less than a gram of fat, and the cream over by less than two.
  claim if result is some((skim, cream)) {
    is_sum(feed, skim, cream)
      and 0 <= skim.grams * @skim_fat_percent.units - skim.fat * 100_000 < 100_000
      and 0 <= cream.fat * 100_000 - cream.grams * @cream_fat_percent.units < 200_000
  }

  // A feed that's between the settings is split, unless rounding could leave its cream all fat.
  claim {
    (lean, rich) = (@skim_fat_percent.units, @cream_fat_percent.units)
    cream = (feed.fat * 100_000 - feed.grams * lean) / (rich - lean)
    if feed.grams * lean <= feed.fat * 100_000 <= feed.grams * rich
        and cream * (100_000 - rich) >= 200_000 {
      result is not none
    }
  }

  above_skim = feed.fat * whole_units - feed.grams * @skim_fat_percent.units
  cream_grams = above_skim / (@cream_fat_percent.units - @skim_fat_percent.units)
  if above_skim < 0 or cream_grams > feed.grams { return none }
  feed.separate(feed.grams - cream_grams, @skim_fat_percent)
}

// One run of the separator.
pub data Run {
  from_tank_id: Int,
  grams: Grams,
  separator: Separator,
  skim_grams: Grams,
  cream_grams: Grams,
}

// Whether the run fits the first tanks, and the second are just what it leaves.
pub spec fn Run.leads(self, before: [Tank], after: [Tank]) -> Bool {
  from = tank_in(before, @from_tank_id)
  lean = tank_in(before, @separator.skim_tank_id)
  rich = tank_in(before, @separator.cream_tank_id)
  from.id != lean.id
    and from.id != rich.id
    and lean.id != rich.id
    and @skim_grams + @cream_grams == @grams
    and @grams <= from.contents.grams
    and from.contents.draw(@grams).0.separate(@skim_grams, @separator.skim_fat_percent)
      is some((skim, cream))
    and have_own_ids(after)
    and tank_in(after, from.id) == from.less(@grams)
    and tank_in(after, lean.id).is_filled(lean, skim)
    and tank_in(after, rich.id).is_filled(rich, cream)
    and every id: Int {
      id == from.id or id == lean.id or id == rich.id or tank_in(after, id) == tank_in(before, id)
    }
}

pub type Step = separate(Run) | blend(Blend)

pub fn Step.packs_any(self, orders: [Order]) -> Bool {
  self is :blend(made) and made.order.is_among(orders)
}

pub fn Step.draws(self) -> List<Draw> {
  match self {
    :separate(run) => [Draw { tank_id: run.from_tank_id, grams: run.grams }]
    :blend(made) => made.draws
  }
}

pub spec fn Step.takes_from(self, id: Int) -> Int {
  match self {
    :separate(run) => if run.from_tank_id == id { run.grams } else { 0 }
    :blend(made) => drawn(made.draws, id)
  }
}

pub spec fn Step.adds_to(self, id: Int) -> Int {
  :separate(run) = self else return 0
  (if run.separator.skim_tank_id == id { run.skim_grams } else { 0 })
    + (if run.separator.cream_tank_id == id { run.cream_grams } else { 0 })
}

pub spec fn Step.leads(self, before: [Tank], after: [Tank]) -> Bool {
  opaque
  match self {
    :separate(run) => run.leads(before, after)
    :blend(made) => made.leads(before, after)
  }
}

// What a tank holds once these steps have been taken.
pub spec fn level(start: [Tank], steps: [Step], id: Int) -> Int {
  held(start, id) + steps.sum(step => step.adds_to(id) - step.takes_from(id))
}

pub type Schedule {
  pub readonly start: List<Tank>,
  pub readonly steps: List<Step>,
  pub readonly tanks: List<Tank>,                    // As the steps leave them.
  pub readonly stages: ProofOnly<List<List<Tank>>>,  // Before each step, and after the last.
}
  // Each step starts from the very fat and protein that the one before it leaves in each tank.
  claim @stages.size == @steps.size + 1 and @stages[0] == @start and @stages[@steps.size] == @tanks
  claim if have_own_ids(@start) and @stages.size == @steps.size + 1 {
    have_own_ids(@tanks) and every at, step in @steps { step.leads(@stages[at], @stages[at + 1]) }
  }

  // No step draws more than a tank holds by then.
  claim every at in 0..@steps.size, id: Int {
    @steps[at].takes_from(id) <= level(@start, @steps[..at], id)
  }

  // Each blend is on target, and the separator gives out what it takes in.
  claim every step in @steps {
    match step {
      :separate(run) => run.skim_grams + run.cream_grams == run.grams
      :blend(made) => made.fills_its_order()
    }
  }

  // The blends only have fat that was in the tanks.
  claim @start.sum(tank => tank.contents.fat)
    == @tanks.sum(tank => tank.contents.fat)
      + @steps.sum(step => if step is :blend(made) { made.milk.fat } else { 0 })

  claim every id: Int { held(@tanks, id) == level(@start, @steps, id) }

pub fn Schedule.new(tanks: [Tank]) -> Schedule {
  claim result.start == tanks and result.steps.is_empty()

  Schedule { start: copy tanks, steps: [], tanks: copy tanks, stages: proof_only([copy tanks]) }
}

pub fn Schedule.runs(self) -> Int { @steps.count(step => step is :separate(_)) }

pub fn Schedule.add_blend(edit self, take mix: Mix) {
  proved require mix.comes_from(@tanks) and mix.blend.fills_its_order()
  proved require if have_own_ids(@tanks) { mix.blend.leads(@tanks, mix.left) }
  claim @start == old @start and @steps == old @steps + [Step.blend(old mix.blend)]

  @steps.push(:blend(mix.blend))
  @tanks = mix.left
  @stages = proof_only(@stages + [@tanks])
}

// A run that fits, with the positions of its tanks.
data Fit { from: Size, skim_at: Size, cream_at: Size, skim: Milk, cream: Milk }

fn fit(tanks: [Tank], separator: Separator, from_tank_id: Int, grams: Grams) -> Fit? {
  from = try tanks.find_where(tank => tank.id == from_tank_id)
  skim_at = try tanks.find_where(tank => tank.id == separator.skim_tank_id)
  cream_at = try tanks.find_where(tank => tank.id == separator.cream_tank_id)
  if from == skim_at or from == cream_at or skim_at == cream_at { return none }
  if grams > tanks[from].contents.grams { return none }

  (skim, cream) = try separator.split(tanks[from].contents.draw(grams).0)
  if skim.grams > tanks[skim_at].room() or cream.grams > tanks[cream_at].room() { return none }
  Fit { from, skim_at, cream_at, skim, cream }
}

pub fn Schedule.can_run(self, separator: Separator, from_tank_id: Int, grams: Grams) -> Bool {
  fit(@tanks, separator, from_tank_id, grams) is not none
}

// Returns false, and adds nothing, if the run can't be made.
pub fn Schedule.add_run(edit self, separator: Separator, from_tank_id: Int, grams: Grams) -> Bool {
  claim @start == old @start
  claim @steps == old @steps
    or (@steps.last() is some(:separate(added)) and @steps == old @steps + [Step.separate(added)])

  Fit { from, skim_at, cream_at, skim, cream } =
    fit(@tanks, separator, from_tank_id, grams) else return false
  _ = @tanks[from].draw(grams)
  @tanks[skim_at].fill(skim)
  @tanks[cream_at].fill(cream)
  run = Run { from_tank_id, grams, separator, skim_grams: skim.grams, cream_grams: cream.grams }
  prove if have_own_ids(old @tanks) { run.leads(old @tanks, @tanks) } by { finds_each(@tanks) }

  @steps.push(:separate(run))
  @stages = proof_only(@stages + [@tanks])

  true
}
