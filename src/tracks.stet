// Finds the track with the fewest new cells, and then the fewest turns, between any two of a net's
// pieces.
import ./copper { Patch, Shape }
import ./direction { Direction }
import ./drawing { Point }
import ./last_places { Bans, LastPlaces }
import ./layout { Layout }

// Each ban can double the searches that are left. After this many for one track, all attempts but
// the most promising are given up, so that a maze can't keep the program busy for ever.
const most_thorough_searches = 200

data Attempt { bans: Bans, track: List<Patch> }

// Returns the track's new cells in order. A search doesn't know where it has been, so its track may
// lay a cell twice, or take all of a piece's places. It's then repeated with each ban that would
// prevent that.
pub fn best(layout: Layout, signal: Size) -> List<Patch>? {
  if layout.pieces(signal).size < 2 { return none }

  places = LastPlaces(layout, signal)
  var attempts = search_with_each(layout, signal, [places.certain_bans(layout)]), searches = 1
  while attempts.find_min_by(attempt => cost(attempt.track)) is some(most_promising) {
    attempt = attempts.remove(most_promising)
    remedies = remedies_for(attempt.track, layout, places)
    if remedies.is_empty() { return attempt.track }

    retries = search_with_each(layout, signal, remedies.map(more => attempt.bans.plus(more)))
    is_thorough = searches <= most_thorough_searches
    attempts = if is_thorough { attempts + retries } else { retries }
    searches += remedies.size
  }

  none
}

// Has an attempt for each of the bans that leaves a track.
fn search_with_each(layout: Layout, signal: Size, choices: [Bans]) -> List<Attempt> {
  choices.filter_map(bans => Attempt { bans, track: try cheapest(layout, signal, bans) })
}

// The bans that would each prevent what's wrong with a track. There are none if it may be laid.
fn remedies_for(track: [Patch], layout: Layout, places: LastPlaces) -> List<Bans> {
  laid_twice(track) else places.taken_by(layout, track) else []
}

fn cost(track: [Patch]) -> (Int, Int) {
  (track.size, track.count(patch => patch.shape == :junction))
}

// Going through a cell twice can be the only way to turn off the side of a track. If it does that,
// this returns a ban for each of the two shapes. That's at the first such cell, since later ones
// may only be on the way to a place to turn back.
fn laid_twice(track: [Patch]) -> List<Bans>? {
  last_visits = Map.of_pairs(List.filled_by(track.size, index => (track[index].at, index)))
  for index, patch in track {
    again = last_visits[patch.at]
    if again == index { continue }
    return Set.of([patch, track[again]]).map(banned => Bans { patches: Set.of([banned]) })
  }

  none
}

// Where a trail has got to: into copper that's there already, or into a bare cell.
type Front = group(Size) | cell(Point, Direction)

// The start of a track from the piece `source`. `last` is an index into the search's steps.
data Trail { source: u32, turns: Int, last: Size?, front: Front }
data Step { patch: Patch, previous: Size? }

// All the pieces are searched from at once. The nearest piece to a front may be the very one that
// it leads to, so each front is passed by the trails of its two nearest.
type Visits = unvisited | once(source: u32) | twice

fn Visits.is_closed_to(self, source: u32) -> Bool { self == :twice or self == :once(source) }

type Search {
  layout: read Layout,
  signal: Size,
  bans: read Bans,
  visits: List<Visits>,
  steps: List<Step> = [],
  longer: List<Trail> = [],  // the trails that have one more new cell than those being followed
}

fn cheapest(layout: Layout, signal: Size, bans: Bans) -> List<Patch>? {
  pieces = layout.pieces(signal)
  fronts = layout.groups.bounds.area() * Direction.all.size + layout.groups.all.size
  var search = Search { layout, signal, bans, visits: List.filled(fronts, Visits.unvisited) }
  var trails =
    pieces.map(piece => Trail { source: u32(piece), turns: 0, last: none, front: :group(piece) })
  while not trails.is_empty() {
    trails.sort_by_int(trail => trail.turns)
    for trail in trails {
      if search.has_arrived(trail) { return search.track_of(trail) }
      search.follow(trail)
    }

    trails = replace(edit search.longer, [])
  }

  none
}

fn Search.has_arrived(self, trail: Trail) -> Bool {
  trail.front is :group(group)
    and group != trail.source
    and @layout.groups.all[group].owner != :stray
}

fn Search.number(self, front: Front) -> Int {
  match front {
    :cell(at, direction) => @layout.groups.position(at) * Direction.all.size + Int(direction)
    :group(group) => @layout.groups.bounds.area() * Direction.all.size + group
  }
}

fn Search.follow(edit self, trail: Trail) {
  number = @number(trail.front)
  if @visits[number].is_closed_to(trail.source) { return }
  @visits[number] = if @visits[number] == :unvisited { :once(trail.source) } else { :twice }

  match trail.front {
    :cell(at, direction) => @cross(trail, at, direction)
    :group(group) => for from in @layout.groups.all[group].cells {
      for direction in Direction.all {
        if @layout.is_open(direction.from(from)) { @cross(trail, direction.from(from), direction) }
      }
    }
  }
}

// Lays the cell that the trail has come into, in each way that leads on.
fn Search.cross(edit self, trail: Trail, at: Point, direction: Direction) {
  back = direction.reversed()
  is_first = @layout.groups.at(back.from(at)) is not none
  for onward in Direction.all {
    if onward == back { continue }
    patch = Patch { at, shape: if onward == direction { direction.track } else { :junction } }
    front = @front_beyond(patch, onward) else continue
    if @visits[@number(front)].is_closed_to(trail.source) { continue }
    if is_first and @layout.groups.touched(patch, back) is none { continue }
    if not @layout.keeps_apart(@signal, patch) or @bans.rule_out(@layout, patch) { continue }

    @steps.push(Step { patch, previous: trail.last })
    turns = trail.turns + if onward == direction { 0 } else { 1 }
    @longer.push(Trail { source: trail.source, turns, last: @steps.size - 1, front })
  }
}

fn Search.front_beyond(self, patch: Patch, onward: Direction) -> Front? {
  next = onward.from(patch.at)
  if @layout.is_open(next) {
    :cell(next, onward)
  } else {
    :group(try @layout.groups.touched(patch, onward))
  }
}

fn Search.track_of(self, trail: Trail) -> List<Patch> {
  var track = List<Patch>(), last = trail.last
  while last is some(step) {
    track.push(@steps[step].patch)
    last = @steps[step].previous
  }

  track.reversed()
}
