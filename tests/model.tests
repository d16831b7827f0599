// Runs random sessions against the rules, written plainly.
import widgets {
  Distance, Drag, Duplicate, Event, Id, Interaction, Offset, Point, Rect, Report, Ui, View,
}
import ./helpers { offset, square }
import ./sessions { Action, Answers, Call, Name, Region, Told, Turn, Widget, run_turn, turns_of }

// A control as it lies in the window. Its rank has the layer and the number of each region around
// it, outermost first, and then its own.
data Placed { id: Id, is_first: Bool, rect: Rect, rank: List<(Int, Int)>, regions: List<Scroller> }

// A region that takes the wheel.
data Scroller { id: Id, limit: Offset }

// What the regions around a call do to it. They're listed innermost first.
data Surroundings {
  path: List<Text> = [],
  corner: Offset = Offset { x: 0, y: 0 },
  viewports: List<Rect> = [],
  rank: List<(Int, Int)> = [],
  regions: List<Scroller> = [],
}

// A frame's calls, with each name spelled out in full.
data Listing {
  offsets: Map<Id, Offset>,
  controls: List<Placed> = [],
  counted: List<Id> = [],
  scopes: List<Id> = [],
  duplicates: List<Duplicate> = [],
  has_request: Bool = false,

  // Each region's position in `controls`, and what it's told besides its interaction.
  views: List<(Int, View)> = [],
}

fn Listing.add(edit self, around: Surroundings, calls: [Call]) {
  for call in calls {
    match call {
      :control(it) => @add_control(around, it)
      :count(name) => @counted.push(id_of(around.path, name))
      :request_frame => @has_request = true
      :scope(it) => @add_scope(around, it.name, it.calls)
      :region(it) => @add_region(around, it)
    }
  }
}

fn Listing.add_control(edit self, around: Surroundings, widget: Widget) {
  id = id_of(around.path, widget.name)
  is_first = not @controls.any(earlier => earlier.id == id)
  if not is_first { @duplicates.push(:control(id)) }

  var rect = widget.rect()
  rect.x += around.corner.x
  rect.y += around.corner.y
  for viewport in around.viewports { rect = overlap(rect, viewport) }
  rank = around.rank + [(widget.layer, @controls.size)]
  @controls.push(Placed { id, is_first, rect, rank, regions: around.regions })
}

fn Listing.add_scope(edit self, around: Surroundings, name: Name, calls: [Call]) {
  id = id_of(around.path, name)
  if @scopes.has(id) { @duplicates.push(:scope(id)) }
  @scopes.push(id)
  @add(Surroundings { ..around, path: id.names }, calls)
}

fn Listing.add_region(edit self, around: Surroundings, region: Region) {
  index = @controls.size
  @add_control(around, region.widget)
  edit own = @controls[index]
  viewport = region.widget.rect()
  var scrolled = offset(0, 0)
  if own.is_first {
    limit = offset(
      max(0, max(0, region.content.width) - max(0, viewport.width)),
      max(0, max(0, region.content.height) - max(0, viewport.height)),
    )

    stops_x = stops_of(limit.x, region.step.width, viewport.width)
    stops_y = stops_of(limit.y, region.step.height, viewport.height)
    var kept = bounded(region.jump() else @offsets.get(own.id) else offset(0, 0), limit)
    if region.jump_to is not none {
      kept = offset(at_or_below(kept.x, stops_x), at_or_below(kept.y, stops_y))
    }

    @offsets[own.id] = kept
    scrolled = offset(nearest(kept.x, stops_x), nearest(kept.y, stops_y))
    own.regions.insert(0, Scroller { id: own.id, limit })
  }

  corner =
    offset(around.corner.x + viewport.x - scrolled.x, around.corner.y + viewport.y - scrolled.y)
  inside = Surroundings {
    ..around,
    corner,
    viewports: around.viewports + [own.rect],
    rank: own.rank,
    regions: own.regions,
  }

  @views.push(
    (index, View { interaction: Interaction {}, offset: scrolled, corner, visible: own.rect })
  )
  @add_scope(inside, region.widget.name, region.calls)
}

fn bounded(wanted: Offset, limit: Offset) -> Offset {
  offset(min(max(wanted.x, 0), limit.x), min(max(wanted.y, 0), limit.y))
}

// All the places where a region may be shown, lowest first.
fn stops_of(limit: Int, step: Int, viewport: Int) -> List<Int> {
  places = List.filled_by(limit + 1, it => it)
  if step <= 1 or step > viewport { return places }
  places.filter(it => it % step == 0 or it == limit)
}

fn at_or_below(wanted: Int, stops: [Int]) -> Int {
  stops.last_where(stop => stop <= wanted) else panic("0 is a stop")
}

fn nearest(kept: Int, stops: [Int]) -> Int {
  stops.min_by(stop => ((stop - kept).abs(), stop)) else panic("0 is a stop")
}

fn overlap(a: Rect, b: Rect) -> Rect {
  (x, y) = (max(a.x, b.x), max(a.y, b.y))
  width = max(0, min(a.x + a.width, b.x + b.width) - x)
  Rect { x, y, width, height: max(0, min(a.y + a.height, b.y + b.height) - y) }
}

fn id_of(path: [Text], name: Name) -> Id { Id.of(path.map(each => each[..]) + [name.name]) }

fn listing_of(calls: [Call], offsets: Map<Id, Offset> = Map()) -> Listing {
  var listing = Listing { offsets }
  listing.add(Surroundings {}, calls)
  listing
}

// It keeps every event, where the package merges them.
type Model {
  grace_frames: Int,
  waiting: List<Event> = [],
  previous: List<Placed> = [],
  last_read: Point? = none,
  pointer: Point? = none,
  is_down: Bool = false,
  holder: Id? = none,
  hovered: Id? = none,
  is_layout_fresh: Bool = false,

  // Each point that has been read since the latest press, beginning with its own.
  path: List<Point> = [],

  // The controls that the release will be judged by, if it was waiting at the time of the press.
  judged_by: List<Placed>? = none,

  offsets: Map<Id, Offset> = Map(),
  frames_unused: Map<Id, Int> = Map(),

  // What this frame's wheels left over, if it had any.
  unused_wheel: Offset? = none,
}

fn is_inside(point: Point, rect: Rect) -> Bool {
  0 <= point.x - rect.x < rect.width and 0 <= point.y - rect.y < rect.height
}

fn top_at(controls: [Placed], pointer: Point?) -> Placed? {
  point = try pointer
  try controls.filter(each => is_inside(point, each.rect)).sorted_by(each => each.rank[..]).last()
}

fn id_at(controls: [Placed], pointer: Point?) -> Id? {
  top = try top_at(controls, pointer)
  if top.is_first { top.id } else { none }
}

fn Model.changes_button(self, event: Event) -> Bool {
  event is :press(_) or (@is_down and event is :release(_) | :cancel)
}

fn Model.turn_wheel(edit self, distance: Distance) {
  @pointer = @last_read
  var rest = offset(distance.x, distance.y)
  for region in top_at(@previous, @pointer)?.regions else [] {
    wanted = offset(@offsets[region.id].x + rest.x, @offsets[region.id].y + rest.y)
    reached = bounded(wanted, region.limit)
    @offsets[region.id] = reached
    rest = offset(wanted.x - reached.x, wanted.y - reached.y)
  }

  so_far = @unused_wheel else offset(0, 0)
  @unused_wheel = offset(so_far.x + rest.x, so_far.y + rest.y)
}

// Reads events up to the first that changes the button, or the last of the wheels before that, and
// returns what the holder is told.
fn Model.read_input(edit self) -> Interaction {
  is_layout_fresh = replace(edit @is_layout_fresh, true)
  @unused_wheel = none
  while not @waiting.is_empty() {
    next = @waiting.first_where(event => event is :wheel(_) or @changes_button(event))
    if next is not none and not is_layout_fresh { return Interaction {} }
    if @unused_wheel is not none and next is not some(:wheel(_)) { break }
    if @waiting[0] is :press(_) and @is_down { @waiting.insert(0, :cancel) }

    event = @waiting.remove(0)
    if event is :press(_) { @path.clear() }
    if event is :move(point) | :press(point) | :release(point) {
      @last_read = point
      @path.push(point)
    }

    if event is :leave { @last_read = none }
    if event is :wheel(distance) { @turn_wheel(distance) }
    if event is :press(_) { return @press() }
    if @is_down and event is :release(_) | :cancel {
      @is_down = false
      @is_layout_fresh = false
      @pointer = @last_read
      if event is :cancel { return Interaction { was_canceled: true } }
      was_clicked = id_at(@judged_by else @previous, @pointer) == @holder
      return Interaction { was_released: true, was_clicked }
    }
  }

  @pointer = @last_read
  Interaction { is_held: true }
}

fn Model.keep_offsets(edit self, listing: Listing) {
  for _, edit count in @frames_unused { count += 1 }
  for (index, _) in listing.views { @frames_unused[listing.controls[index].id] = 0 }
  @offsets = listing.offsets.filter((id, _) => @frames_unused[id] <= @grace_frames)
}

fn Model.press(edit self) -> Interaction {
  @pointer = @last_read
  @is_down = true
  @holder = id_at(@previous, @pointer)
  @judged_by = if @waiting.any(event => event is :release(_)) { @previous } else { none }
  Interaction { is_held: true, was_pressed: true }
}

// What a frame would find hovered, after one that declared these controls.
fn Model.hover_among(self, controls: [Placed]) -> Id? {
  under = id_at(controls, @pointer)
  if not @is_down or under == @holder { under } else { none }
}

fn Model.frame(edit self, turn: Turn) -> (List<Told>, List<View>, Report) {
  was_down = @is_down
  was_hovered = @hovered
  before = @path.last()

  @waiting.extend(turn.events)
  var for_holder = @read_input()
  if @path.last() is some(position) {
    from = if for_holder.was_pressed { position } else { before else position }
    step = Offset { x: position.x - from.x, y: position.y - from.y }
    for_holder.drag = Drag { origin: @path[0], position, step }
  }

  @hovered = @hover_among(@previous)
  listing = listing_of(turn.calls, @offsets)
  @keep_offsets(listing)

  var told = List<Told>()
  for each in listing.controls {
    base = if each.is_first and @holder == each.id { for_holder } else { Interaction {} }
    is_hovered = each.is_first and @hovered == each.id
    told.push(Told { id: each.id, interaction: Interaction { ..base, is_hovered } })
  }

  was_dragged = @holder is not none and @path.last() != before
  was_lost = @holder is some(id) and not listing.controls.any(each => each.id == id)
  if was_lost or not @is_down { @holder = none }
  @previous = listing.controls

  reasons = [
    listing.has_request,
    @waiting.any(event => event is :wheel(_) or @changes_button(event)),
    @unused_wheel is not none,
    @is_down != was_down,
    was_dragged,
    was_lost,
    @hovered != was_hovered,
    @hover_among(listing.controls) != @hovered,
  ]

  report = Report {
    needs_frame: reasons.has(true),
    hovered: @hovered,
    holder: @holder,
    duplicates: listing.duplicates,
    unused_wheel: @unused_wheel else offset(0, 0),
  }

  (
    told,
    listing.views.map(((index, view)) => View { ..view, interaction: told[index].interaction }),
    report,
  )
}

test "every frame agrees with a plain model" (actions: List<Action>) {
  grace_frames = each(0, 2)
  var ui = Ui<Int>.new(grace_frames), model = Model { grace_frames }
  for turn in turns_of(actions) {
    (answers, report) = run_turn(edit ui, turn)
    expect (answers.controls, answers.views, report) == model.frame(turn)
    expect answers.pointer == model.pointer
  }
}

test "a control is only held, dragged or clicked after its own press" (actions: List<Action>) {
  var ui = Ui<Int>.new(), pressed: Id? = none, x = 0, y = 0
  for turn in turns_of(actions) {
    controls = run_turn(edit ui, turn).0.controls
    expect controls.count(each => each.interaction.drag is not none) <= 1

    var still_pressed: Id? = none
    for each in controls {
      it = each.interaction
      expect (it.drag is not none) == (it.is_held or it.was_released or it.was_canceled)
      drag = it.drag else continue
      expect if it.was_pressed { pressed is none } else { pressed == each.id }

      if it.was_pressed { (x, y) = (drag.origin.x, drag.origin.y) }
      x += drag.step.x
      y += drag.step.y
      expect x == drag.position.x and y == drag.position.y
      if it.is_held { still_pressed = each.id }
    }

    pressed = still_pressed
  }
}

test "once no frame is needed, more frames would show nothing new" (actions: List<Action>) {
  var ui = Ui<Int>.new(), press_count = 0, wheel_count = 0
  for turn in turns_of(actions) {
    press_count += turn.events.count(event => event is :press(_))
    wheel_count += turn.events.count(event => event is :wheel(_))
    (answers, report) = run_turn(edit ui, turn)
    var later = copy ui
    if report.needs_frame {
      // A caller that obeys the request does get to sleep, once it stops asking for frames itself.
      calls = if listing_of(turn.calls).has_request { [] } else { turn.calls }
      var frame_count = 1
      while run_turn(edit later, Turn { events: [], calls }).1.needs_frame {
        frame_count += 1
        expect frame_count <= 3 * press_count + wheel_count + 3
      }
    } else {
      for _ in 0..3 {
        (again, next_report) = run_turn(edit later, Turn { ..turn, events: [] })
        expect Answers { ..again, counts: answers.counts } == answers and next_report == report
      }
    }
  }
}

data Use { name: Name, is_only_declared: Bool }

test "state agrees with a list of when each name was last used" (frames: List<List<Use>>) {
  grace_frames = each(0, 2)
  var ui = Ui<Int>.new(grace_frames), counts: [Int?; 3] = [none; 3], last_used = [0; 3]
  for now, all_uses in frames {
    frame_uses = all_uses.first_items(3)
    _ = ui.frame([], (edit frame) => {
      for use in frame_uses {
        if use.is_only_declared {
          frame.control(use.name.name, square(0))
        } else {
          frame.remember(use.name.name, 0) += 1
        }
      }
    })

    for use in frame_uses {
      last_used[Int(use.name)] = now
      if not use.is_only_declared { counts[Int(use.name)] = (counts[Int(use.name)] else 0) + 1 }
    }

    for name in Name.all {
      if now - last_used[Int(name)] > grace_frames { counts[Int(name)] = none }
      expect ui.remembered(Id.of([name.name])) == counts[Int(name)]
    }
  }
}

test "state in any scope agrees with when its identity was last used" (actions: List<Action>) {
  grace_frames = each(0, 2)
  var ui = Ui<Int>.new(grace_frames), counts = Map<Id, Int>(), last_used = Map<Id, Int>()
  for now, turn in turns_of(actions) {
    listing = listing_of(turn.calls)
    var expected = List<Int>()
    for id in listing.counted {
      counts.increment(id)
      expected.push(counts[id])
    }

    expect run_turn(edit ui, turn).0.counts == expected

    for id in listing.counted + listing.controls.map(each => each.id) { last_used[id] = now }
    counts.retain((id, _) => now - last_used[id] <= grace_frames)
    for id, _ in last_used { expect ui.remembered(id) == counts.get(id) }
  }
}
