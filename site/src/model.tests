// Compares the edits and the deductions with a slow, plain model that shares no code with them. The
// model keeps every megabase apart, and tries every way of coloring it.
import random
import ./analysis { Basis, Finding, Mark, analyze }
import ./chromosome { Chromosome }
import ./clues { Clue, clues_to_clash, clues_to_color }
import ./cousin { Comparison, Cousin, Line }
import ./family { Grandparent, Match, Pair, Sibling, Strand }
import ./gesture { Gesture, Lane, Tool }
import ./short_clashes { painted_across }
import ./swap { Improvement, Swap, best_swap }

const length = 6
const positions = [0, 1, 2, 3, 4, 5]
const pairs = [(0, 1), (0, 2), (1, 2)]

type Position = Int where 0 <= it < length

// The pointer can be dragged past either end.
type Reach = Int where -1 <= it <= length + 1

// Which cousin or boundary, counting round again if there are fewer.
type Nth = Int where 0 <= it < length

data Segment { line: Line, comparisons: [Comparison; 3], ends: [Position; 2], is_kay: Bool = false }

type Step =
  | split(Position)
  | enter(Pair, Match?, Position, Position)
  | fill_blanks(Pair)
  | paint(Strand, Grandparent, Position)
  | drag(Tool, Lane, Reach, Reach)
  | slide(Nth, Reach)
  | join(Nth)
  | add_cousin(Segment)
  | edit_cousin(Nth, Segment)
  | remove_cousin(Nth)
  | swap(Swap)

type Steps = List<Step> where it.size <= 12

data Spot { matches: [Match?; 3] = [none; 3], paint: [Grandparent?; 6] = [none; 6] }

// `starts` has the positions at which the stretches begin, in order.
data Model { spots: List<Spot>, starts: List<Int> = [0], cousins: List<Cousin> = [] }

// Each sibling's paternal copy comes first, and then their maternal copy.
fn every_coloring() -> List<List<Grandparent>> {
  var colorings: List<List<Grandparent>> = [[]]
  for place in 0..6 {
    choices = Grandparent.all[2 * (place % 2)..2 * (place % 2) + 2]
    colorings = colorings.flat_map(start => choices.map(color => start + [color]))
  }

  colorings
}

fn sources_of(cousin: Cousin) -> List<Grandparent> {
  match cousin.line {
    :grandparent(source) => [source]
    :side(:paternal) => [:fathers_father, :fathers_mother]
    :side(:maternal) => [:mothers_father, :mothers_mother]
  }
}

fn suits_cousin(colors: [Grandparent], cousin: Cousin) -> Bool {
  sources_of(cousin).any(source => [0, 1, 2].all(sibling => {
    said = cousin.comparisons[sibling]
    said == :not_compared or (said == :matches) == colors[2 * sibling..2 * sibling + 2].has(source)
  }))
}

fn match_between(colors: [Grandparent], one: Int, other: Int) -> Match {
  shared = [0, 1].count(side => colors[2 * one + side] == colors[2 * other + side])
  [Match.neither, :one, :both][shared]
}

fn Model.suits(self, position: Int, colors: [Grandparent]) -> Bool {
  spot = @spots[position]
  for place, (one, other) in pairs {
    if spot.matches[place] is some(level) and level != match_between(colors, one, other) {
      return false
    }
  }

  for place, paint in spot.paint {
    if paint is some(color) and color != colors[place] { return false }
  }

  @cousins.all(cousin => not (cousin.from <= position < cousin.to) or suits_cousin(colors, cousin))
}

fn Model.split(edit self, position: Int) {
  if 0 < position < length and not @starts.has(position) { @starts.push(position) }
  @starts.sort()
}

// The ends of the stretch that has this position, or of the nearest one.
fn Model.stretch_around(self, position: Int) -> (Int, Int) {
  inside = position.clamp(0, length - 1)
  from = @starts.last_where(start => start <= inside) else panic("the first starts at 0")
  (from, @starts.first_where(start => start > inside) else length)
}

fn Model.is_loose(self, position: Int) -> Bool {
  position > 0
    and @starts.has(position)
    and @cousins.all(cousin => cousin.from != position and cousin.to != position)
}

fn Model.paint(edit self, position: Int, strand: Strand, color: Grandparent) {
  if Int(strand) % 2 == Int(color) / 2 { @spots[position].paint[Int(strand)] = color }
}

fn Model.drag(edit self, tool: Tool, lane: Lane, start: Int, end: Int) {
  if tool == :scissors { return @split(end) }
  for position in @stretch_around(min(start, end)).0..@stretch_around(max(start, end)).1 {
    match (tool, lane) {
      (:color(color), :strand(strand)) => @paint(position, strand, color)
      (:eraser, :strand(strand)) => @spots[position].paint[Int(strand)] = none
      (:level(level), :pair(pair)) => @spots[position].matches[Int(pair)] = level
      (:eraser, :pair(pair)) => @spots[position].matches[Int(pair)] = none
      else => {}
    }
  }
}

// The boundary goes a megabase at a time, for as long as there's room.
fn Model.slide(edit self, boundary: Int, toward: Int) {
  if not @is_loose(@starts[boundary]) { return }
  ends = @starts + [length]
  while @starts[boundary] < min(toward, ends[boundary + 1] - 1) {
    @spots[@starts[boundary]] = @spots[@starts[boundary] - 1]
    @starts[boundary] += 1
  }

  while @starts[boundary] > max(toward, ends[boundary - 1] + 1) {
    @spots[@starts[boundary] - 1] = @spots[@starts[boundary]]
    @starts[boundary] -= 1
  }
}

fn Model.join(edit self, position: Int) {
  if not @is_loose(position) { return }
  var common = @spots[position - 1]
  for place, level in @spots[position].matches {
    if common.matches[place] != level { common.matches[place] = none }
  }

  for place, color in @spots[position].paint {
    if common.paint[place] != color { common.paint[place] = none }
  }

  @starts.retain(start => start != position)
  (from, to) = @stretch_around(position)
  for inside in from..to { @spots[inside] = common }
}

fn Model.add_cousin(edit self, cousin: Cousin) {
  @split(cousin.from)
  @split(cousin.to)
  @cousins.push(cousin)
}

fn Model.remove_cousin(edit self, index: Int) {
  cousin = @cousins.remove(index)
  for end in [cousin.from, cousin.to] {
    if 0 < end < length and @spots[end - 1] == @spots[end] { @join(end) }
  }
}

fn Spot.swapped(self, swap: Swap) -> Spot {
  var spot = Spot { matches: @matches }
  for place, paint in @paint {
    var number = Int(paint else continue)
    if [swap.paternal, swap.maternal][place % 2] { number ^= 1 }
    across = if swap.sides { 1 } else { 0 }
    spot.paint[place ^ across] = Grandparent.all[number ^ (2 * across)]
  }

  spot
}

// The form refuses a cousin who matches nobody.
fn Segment.cousin(self) -> Cousin? {
  if not @comparisons.has(:matches) { return none }
  (from, to) = (min(@ends[0], @ends[1]), max(@ends[0], @ends[1]) + 1)
  Cousin {
    name: if @is_kay { "Kay" } else { "Ruth" },
    line: @line,
    from,
    to,
    comparisons: @comparisons,
  }
}

fn take_step(step: Step, edit chromosome: Chromosome, edit model: Model) {
  match step {
    :split(position) => {
      chromosome.split(position)
      model.split(position)
    }
    :enter(pair, level, a, b) => {
      chromosome.enter_match(pair, level, min(a, b), max(a, b) + 1)
      for end in [min(a, b), max(a, b) + 1] { model.split(end) }
      for position in min(a, b)..=max(a, b) { model.spots[position].matches[Int(pair)] = level }
    }
    :fill_blanks(pair) => {
      chromosome.match_blanks_on_neither(pair)
      for edit spot in model.spots {
        if spot.matches[Int(pair)] is none { spot.matches[Int(pair)] = :neither }
      }
    }
    :paint(strand, color, position) => {
      for end in [position, position + 1] {
        chromosome.split(end)
        model.split(end)
      }

      chromosome.set_paint(chromosome.index_at(position), strand, color)
      model.paint(position, strand, color)
    }
    :drag(tool, lane, start, end) => {
      tool.pressed(lane, start).moved_to(end).apply(edit chromosome)
      model.drag(tool, lane, start, end)
    }
    :slide(nth, toward) => {
      boundary = nth % model.starts.size
      Gesture.slide(boundary, model.starts[boundary]).moved_to(toward).apply(edit chromosome)
      model.slide(boundary, toward)
    }
    :join(nth) => {
      boundary = nth % model.starts.size
      chromosome.remove_boundary(boundary)
      model.join(copy model.starts[boundary])
    }
    :add_cousin(segment) => {
      cousin = segment.cousin() else return
      chromosome.add_cousin(cousin)
      model.add_cousin(cousin)
    }
    :edit_cousin(nth, segment) => {
      cousin = segment.cousin() else return
      original = copy model.cousins.get(nth % (model.cousins.size + 1))
      chromosome.replace_cousin(original, cousin)
      if model.cousins.find_where(it => it == original) is some(index) {
        model.remove_cousin(index)
      }

      model.add_cousin(cousin)
    }
    :remove_cousin(nth) => if not model.cousins.is_empty() {
      chromosome.remove_cousin(nth % model.cousins.size)
      model.remove_cousin(nth % model.cousins.size)
    }
    :swap(swap) => {
      chromosome = swap.applied(chromosome)
      model.spots = model.spots.map(spot => spot.swapped(swap))
    }
  }
}

fn expect_same_entries(chromosome: Chromosome, model: Model) {
  expect chromosome.stretches.map(stretch => stretch.from) == model.starts
  expect chromosome.length() == length and chromosome.cousins == model.cousins
  for position, spot in model.spots {
    stretch = chromosome.stretches[chromosome.index_at(position)]
    expect stretch.matches == spot.matches and stretch.paint == spot.paint
  }
}

// Steps on a blank chromosome seldom meet any paint, so this first enters a made-up inheritance,
// with some of it left out and a little of it wrong.
fn first_steps(seed: u32) -> List<Step> {
  var rng = random.new(seed), steps = List<Step>()
  var colors = every_coloring()[rng.below(64)], inherited = List<List<Grandparent>>()
  for position in 0..length {
    switched = rng.below(9)
    if switched < 6 {
      colors[switched] = Grandparent.all[Int(colors[switched]) ^ 1]
    }

    inherited.push(colors)
    for place, (one, other) in pairs {
      level = match_between(colors, one, other)
      if rng.chance(0.6) {
        steps.push(:enter(Pair.all[place], level, position, position))
      }
    }

    for place, color in colors {
      painted = if rng.chance(0.15) { Grandparent.all[Int(color) ^ 1] } else { color }
      if rng.chance(0.12) { steps.push(:paint(Strand.all[place], painted, position)) }
    }
  }

  for _ in 0..rng.below(4) {
    (from, to) = (rng.below(length), rng.below(length))
    source = inherited[from][rng.below(6)]
    var comparisons = [Comparison.not_compared; 3]
    for sibling in 0..3 {
      has_source = inherited[from][2 * sibling..2 * sibling + 2].has(source)
      if rng.chance(0.6) {
        comparisons[sibling] = if has_source { :matches } else { :differs }
      }
    }

    line = if rng.chance(0.75) { Line.side(source.side) } else { :grandparent(source) }
    steps.push(:add_cousin(Segment { line, comparisons, ends: [from, to] }))
  }

  steps
}

test "after each edit, every position has what it should" (seed: u32?, steps: Steps) {
  set_time_limit(120s)
  var chromosome = Chromosome(length), model = Model { spots: List.filled(length, Spot {}) }
  for step in (seed.map(it => first_steps(it)) else []) + steps {
    take_step(step, edit chromosome, edit model)
    expect_same_entries(chromosome, model)
  }
}

// Each coloring that's allowed at a position, with the fewest switches of any explanation that uses
// it there.
type Verdict = Map<List<Grandparent>, Int>

fn changes(left: [Grandparent], right: [Grandparent]) -> Int {
  [0, 1, 2, 3, 4, 5].count(place => left[place] != right[place])
}

// For each of the last position's choices, the fewest switches on the way there from the first.
fn switches_up_to(choices: [List<List<Grandparent>>]) -> List<Int> {
  var fewest = choices[0].map(_ => 0)
  for position in 1..choices.size {
    fewest = choices[position].map(colors => {
      before = choices[position - 1]
      totals = List.filled_by(before.size, i => fewest[i] + changes(before[i], colors))
      totals.min() else panic("each position has a choice")
    })
  }

  fewest
}

// Whether two segments meet, have the same name and side-only relation, and both match a sibling.
fn are_linked(left: Cousin, right: Cousin) -> Bool {
  (left.to, left.name, left.line) == (right.from, right.name, right.line)
    and sources_of(left).size == 2
    and [0, 1, 2].any(it => left.comparisons[it] == :matches and right.comparisons[it] == :matches)
}

// Each way to say which grandparent every cousin's segment came through.
fn every_tracing(cousins: [Cousin]) -> List<List<Cousin>> {
  var tracings: List<List<Cousin>> = [[]]
  for cousin in cousins {
    traced = sources_of(cousin).map(source => Cousin { ..cousin, line: :grandparent(source) })
    tracings = tracings.flat_map(start => traced.map(it => start + [it]))
  }

  for i, left in cousins {
    for k, right in cousins {
      if are_linked(left, right) { tracings.retain(traced => traced[i].line == traced[k].line) }
    }
  }

  tracings
}

fn Model.colorings_at(self, position: Int) -> List<List<Grandparent>> {
  every_coloring().filter(colors => @suits(position, colors))
}

// The same model, with each cousin cut into the parts that lie between the positions that clash.
fn Model.without(self, clashes: [Bool]) -> Model {
  var parts = List<Cousin>()
  for cousin in @cousins {
    var from = cousin.from
    for to in cousin.from..=cousin.to {
      if to < cousin.to and not clashes[to] { continue }
      if from < to { parts.push(Cousin { ..cousin, from, to }) }
      from = to + 1
    }
  }

  Model { ..self, cousins: parts }
}

// The positions that a chain of cousins, each known only by side, joins to this one.
fn Model.joined_to(self, position: Int) -> List<Int> {
  positions.filter(other => {
    positions[min(position, other)..max(position, other)].all(left => {
      @cousins.any(it => it.line is :side(_) and it.from <= left and left + 1 < it.to)
        or @cousins.any(it => it.to == left + 1 and @cousins.any(next => are_linked(it, next)))
    })
  })
}

// For each way to trace the cousins, what each position then allows.
fn Model.worlds(self) -> List<List<List<List<Grandparent>>>> {
  every_tracing(@cousins)
    .map(cousins => positions.map(at => Model { ..self, cousins }.colorings_at(at)))
}

// An explanation traces each cousin to one grandparent, and leaves out the positions that clash.
fn Model.verdicts(self) -> List<Verdict> {
  clashes_alone = positions.map(at => @colorings_at(at).is_empty())
  trusted = @without(clashes_alone)
  worlds = trusted.worlds()
  clashes = positions.map(at => {
    joined = trusted.joined_to(at)
    clashes_alone[at] or not worlds.any(world => joined.all(other => not world[other].is_empty()))
  })

  var verdicts = List.filled(length, Verdict())
  for world in worlds {
    if positions.any(at => world[at].is_empty() and not clashes[at]) { continue }
    kept = positions.filter(at => not clashes[at])
    for at in kept {
      behind = switches_up_to(kept.filter(it => it <= at).map(it => world[it]))
      ahead = switches_up_to(kept.filter(it => it >= at).reversed().map(it => world[it]))
      for i, colors in world[at] {
        edit fewest = verdicts[at].get_or_insert(colors, behind[i] + ahead[i])
        fewest = min(fewest, behind[i] + ahead[i])
      }
    }
  }

  verdicts
}

fn expect_same_finding(finding: Finding, spot: Spot, verdict: Verdict) {
  expect finding.ways == verdict.size
  fewest = verdict.values().min()
  simplest = verdict.keys().filter(colors => verdict.get(colors) == fewest)
  for place, mark in finding.marks {
    if spot.paint[place] is some(color) {
      expect mark == Mark { color, basis: :painted }
    } else if simplest.is_empty() {
      expect mark is none
    } else {
      color = simplest[0][place]
      if verdict.keys().all(colors => colors[place] == color) {
        expect mark == Mark { color, basis: :forced }
      } else if simplest.all(colors => colors[place] == color) {
        expect mark == Mark { color, basis: :likely }
      } else {
        expect mark?.basis == Basis.guessed
      }
    }
  }

  expect simplest.is_empty() or simplest.any(colors => {
    colors.map(color => some(color)) == finding.marks.map(mark => mark?.color)
  })
}

fn after_steps(steps: [Step]) -> (Chromosome, Model) {
  var chromosome = Chromosome(length), model = Model { spots: List.filled(length, Spot {}) }
  for step in steps { take_step(step, edit chromosome, edit model) }
  (chromosome, model)
}

fn expect_same_deductions(steps: [Step]) {
  (chromosome, model) = after_steps(steps)
  expect_same_entries(chromosome, model)

  (analysis, verdicts) = (analyze(chromosome), model.verdicts())
  expect analysis.switches == (verdicts.flat_map(it => it.values()).min() else 0)
  for position, spot in model.spots {
    expect_same_finding(analysis.findings[chromosome.index_at(position)], spot, verdicts[position])
  }
}

test "after any edits, the clashes, colors and switches are the model's" (steps: Steps) {
  set_time_limit(120s)
  expect_same_deductions(steps)
}

test "for a made-up inheritance, the clashes, colors and switches are the model's" (seed: u32) {
  set_time_limit(120s)
  expect_same_deductions(first_steps(seed))
}

// What each position allows, in each tracing that suits these clues and nothing else.
fn worlds_of(clues: [Clue]) -> List<List<List<List<Grandparent>>>> {
  var model = Model { spots: List.filled(length, Spot {}) }
  for clue in clues {
    if clue.fact is :cousin(cousin) { model.cousins.push(cousin) }
    for position in clue.from..clue.to {
      match clue.fact {
        :pair(pair, level) => model.spots[position].matches[Int(pair)] = level
        :paint(strand, color) => model.spots[position].paint[Int(strand)] = color
        :cousin(_) => {}
      }
    }
  }

  model.worlds().filter(world => world.all(colorings => not colorings.is_empty()))
}

fn Model.has_clue(self, clue: Clue) -> Bool {
  spots = @spots[clue.from..clue.to]
  match clue.fact {
    :pair(pair, level) => spots.all(spot => spot.matches[Int(pair)] == level)
    :paint(strand, color) => spots.all(spot => spot.paint[Int(strand)] == color)
    :cousin(cousin) => @cousins.has(cousin) and (clue.from, clue.to) == (cousin.from, cousin.to)
  }
}

fn expect_enough_clues(steps: [Step]) {
  (chromosome, model) = after_steps(steps)
  for index, finding in analyze(chromosome).findings {
    if finding.is_clash() {
      clues = clues_to_clash(chromosome, index)
      expect clues.all(clue => model.has_clue(clue)) and worlds_of(clues).is_empty()
    }

    for place, mark in finding.marks {
      some(Mark { color, basis: :forced }) = mark else continue
      clues = clues_to_color(chromosome, index, Strand.all[place], color)
      expect clues.all(clue => model.has_clue(clue))
      for world in worlds_of(clues) {
        expect world[model.starts[index]].all(colors => colors[place] == color)
      }
    }
  }
}

test "the clues to a clash or a forced color were entered, and are enough" (seed: u32) {
  set_time_limit(120s)
  expect_enough_clues(first_steps(seed))
}

// A row of segments that meet, most of which have the same name and relation, and a little else.
fn meeting_steps(seed: u32) -> List<Step> {
  var rng = random.new(seed), steps = List<Step>(), from = 0
  others: List<Line> = [:side(:maternal), :grandparent(:fathers_father)]
  while from < length and steps.size < 3 {
    last = min(from + rng.below(3), length - 1)
    line = if rng.chance(0.85) { Line.side(:paternal) } else { others[rng.below(2)] }
    var comparisons = [Comparison.matches; 3]
    for _ in 0..2 { comparisons[rng.below(3)] = Comparison.all[rng.below(3)] }
    segment = Segment { line, comparisons, ends: [from, last], is_kay: rng.chance(0.85) }
    steps.insert(rng.below(steps.size + 1), :add_cousin(segment))
    from = last + if rng.chance(0.85) { 1 } else { 2 }
  }

  for _ in 0..1 + rng.below(3) {
    steps.push(
      :paint(
        Sibling.all[rng.below(3)].strand(:paternal),
        Grandparent.all[rng.below(2)],
        rng.below(length),
      )
    )
  }

  position = rng.below(length)
  steps + [:enter(Pair.all[rng.below(3)], Match.all[rng.below(3)], position, position)]
}

test "where segments meet, the deductions are the model's, and the clues are enough" (seed: u32) {
  set_time_limit(120s)
  expect_same_deductions(meeting_steps(seed))
  expect_enough_clues(meeting_steps(seed))
}

// Long strokes, under a row of cousins who often disagree with them and with one another. Their
// segments differ in length, and a few more cousins tie some of them together.
fn disputed_steps(seed: u32) -> List<Step> {
  var rng = random.new(seed)
  var steps: List<Step> = [
    :drag(:color(:fathers_father), :strand(:first_paternal), 0, length),
    :drag(:color(:mothers_father), :strand(:first_maternal), 0, length),
  ]

  var from = 0
  while from < length {
    last = min(from + rng.below(4), length - 1)
    line = Line.grandparent(Grandparent.all[rng.below(if rng.chance(0.7) { 2 } else { 4 })])
    comparisons = [Comparison.matches, :not_compared, Comparison.all[rng.below(3)]]
    if rng.chance(0.8) {
      steps.push(:add_cousin(Segment { line, comparisons, ends: [from, last] }))
    }

    from = last + 1
  }

  for _ in 0..rng.below(3) {
    comparisons = [Comparison.not_compared, :matches, :not_compared]
    ends: [Position; 2] = [rng.below(length), rng.below(length)]
    steps.push(:add_cousin(Segment { line: :side(:paternal), comparisons, ends }))
  }

  for _ in 0..rng.below(4) {
    strand = Strand.all[rng.below(4)]
    color = strand.side.grandparents()[rng.below(2)]
    steps.push(:drag(:color(color), :strand(strand), rng.below(length), rng.below(length)))
  }

  for _ in 0..rng.below(3) {
    position = rng.below(length)
    steps.push(:enter(:first_second, Match.all[rng.below(3)], position, position))
  }

  steps
}

// The positions that clash, those of them that clash by themselves, and the fewest switches.
data Standing { clashes: List<Int>, lone_clashes: List<Int>, switches: Int }

fn Model.standing_after(self, swap: Swap) -> Standing {
  swapped = Model { ..self, spots: @spots.map(spot => spot.swapped(swap)) }
  verdicts = swapped.verdicts()
  Standing {
    clashes: positions.filter(at => verdicts[at].is_empty()),
    lone_clashes: positions.filter(at => swapped.colorings_at(at).is_empty()),
    switches: verdicts.flat_map(it => it.values()).min() else 0,
  }
}

fn hides_trouble(now: Standing, after: Standing) -> Bool {
  after.lone_clashes.size > now.lone_clashes.size
    or after.lone_clashes.any(at => now.clashes.has(at) and not now.lone_clashes.has(at))
    or (after.clashes.size >= now.clashes.size and after.clashes != now.clashes)
}

// Doing nothing is the smallest swap of all, so it wins a tie.
fn Model.offer(self) -> Improvement? {
  now = @standing_after(Swap {})
  outcomes = [0, 1, 2, 4, 3, 5, 6, 7].map(bits => {
    swap = Swap { paternal: (bits & 1) != 0, maternal: (bits & 2) != 0, sides: (bits & 4) != 0 }
    (swap, @standing_after(swap))
  })

  (best, left) = outcomes
    .filter(((_, after)) => not hides_trouble(now, after))
    .sorted_by(((_, after)) => (after.clashes.size, after.switches))[0]
  if best == Swap {} { return none }
  Improvement {
    swap: best,
    mended: now.clashes.count(at => not left.clashes.has(at)),
    broken: left.clashes.count(at => not now.clashes.has(at)),
    switches: now.switches - left.switches,
  }
}

test "the swap that's offered is the model's, which weighs each megabase" (seed: u32) {
  set_time_limit(120s)
  for steps in [disputed_steps(seed), first_steps(seed)] {
    (chromosome, model) = after_steps(steps)
    expect best_swap(chromosome) == model.offer()
  }
}

test "no split changes the offer" (seed: u32, cuts: [Position; 3]) {
  set_time_limit(120s)
  for steps in [disputed_steps(seed), first_steps(seed)] {
    var chromosome = after_steps(steps).0
    offer = best_swap(chromosome)
    for position in cuts {
      chromosome.split(position)
      expect best_swap(chromosome) == offer
    }
  }
}

// The color that a copy shows where the colorings in `verdict` are allowed, short of a guess.
fn shown_color(spot: Spot, verdict: Verdict, place: Int, weakest: Basis) -> Grandparent? {
  if spot.paint[place] is not none or weakest == :painted { return spot.paint[place] }
  fewest = verdict.values().min()
  counted = verdict.keys().filter(colors => weakest == :forced or verdict.get(colors) == fewest)
  color = counted[0][place]
  if counted.all(colors => colors[place] == color) { color } else { none }
}

// The model's chromosome is too short for any clash to be too long.
fn Model.painted_across(self, verdicts: [Verdict], weakest: Basis) -> Model {
  var painted = self
  fitting = positions.filter(at => not verdicts[at].is_empty())
  for next in 1..fitting.size {
    (before, after) = (fitting[next - 1], fitting[next])
    for place in 0..6 {
      color = shown_color(@spots[before], verdicts[before], place, weakest) else continue
      if shown_color(@spots[after], verdicts[after], place, weakest) != color { continue }
      for at in before + 1..after {
        if @spots[at].paint[place] is none { painted.spots[at].paint[place] = color }
      }
    }
  }

  painted
}

test "painting across short clashes is the model's, and what fitted still fits" (seed: u32) {
  set_time_limit(120s)
  for steps in [disputed_steps(seed), first_steps(seed)] {
    (chromosome, model) = after_steps(steps)
    verdicts = model.verdicts()
    for weakest in [Basis.painted, :forced, :likely] {
      painted = painted_across(chromosome, weakest)
      expect_same_entries(painted, model.painted_across(verdicts, weakest))
      for i, finding in analyze(painted).findings {
        expect verdicts[model.starts[i]].is_empty() or not finding.is_clash()
      }
    }
  }
}
