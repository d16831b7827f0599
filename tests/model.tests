// Runs random sessions against the rules, written plainly.
import widgets { Drag, Duplicate, Event, Id, Interaction, Offset, Point, Rect, Report, Ui }
import ./helpers { square }
import ./sessions { Answers, Call, Name, Step, Told, Turn, run_turn, turns_of }

data Placed { id: Id, rect: Rect, layer: Int }

// A frame's calls, with each name spelled out in full.
data Listing {
  controls: List<Placed> = [],
  counted: List<Id> = [],
  scopes: List<Id> = [],
  duplicates: List<Duplicate> = [],
  has_request: Bool = false,
}

fn Listing.add(edit self, path: [Text], calls: [Call]) {
  for call in calls {
    match call {
      :control(it) => {
        id = id_of(path, it.name)
        if @controls.any(earlier => earlier.id == id) { @duplicates.push(:control(id)) }
        @controls.push(Placed { id, rect: it.rect(), layer: it.layer })
      }
      :count(name) => @counted.push(id_of(path, name))
      :request_frame => @has_request = true
      :scope(it) => {
        id = id_of(path, it.name)
        if @scopes.has(id) { @duplicates.push(:scope(id)) }
        @scopes.push(id)
        @add(id.names, it.calls)
      }
    }
  }
}

fn id_of(path: [Text], name: Name) -> Id { Id.of(path.map(each => each[..]) + [name.name]) }

fn listing_of(calls: [Call]) -> Listing {
  var listing = Listing {}
  listing.add([], calls)
  listing
}

// It keeps every event, where the package merges them.
type Model {
  waiting: List<Event> = [],
  previous: List<Placed> = [],
  last_read: Point? = none,
  pointer: Point? = none,
  is_down: Bool = false,
  holder: Id? = none,
  hovered: Id? = none,
  may_press: Bool = false,

  // Each point that has been read since the latest press, beginning with its own.
  path: List<Point> = [],

  // The controls that the release will be judged by, if it was waiting at the time of the press.
  judged_by: List<Placed>? = none,
}

fn is_inside(point: Point, rect: Rect) -> Bool {
  0 <= point.x - rect.x < rect.width and 0 <= point.y - rect.y < rect.height
}

fn id_at(controls: [Placed], pointer: Point?) -> Id? {
  point = try pointer
  under = List
    .filled_by(controls.size, index => index)
    .filter(index => is_inside(point, controls[index].rect))
  top = try under.sorted_by(index => controls[index].layer).last()
  id = controls[top].id
  if controls[..top].any(earlier => earlier.id == id) { none } else { id }
}

// Reads events up to the first that changes the button, and returns what the holder is told.
fn Model.read_input(edit self) -> Interaction {
  may_press = replace(edit @may_press, true)
  while not @waiting.is_empty() {
    if @waiting[0] is :press(_) and @is_down { @waiting.insert(0, :cancel) }
    if @waiting[0] is :press(_) and not may_press { return Interaction {} }

    event = @waiting.remove(0)
    if event is :press(_) { @path.clear() }
    if event is :move(point) | :press(point) | :release(point) {
      @last_read = point
      @path.push(point)
    }

    if event is :leave { @last_read = none }
    if event is :press(_) { return @press() }
    if @is_down and event is :release(_) | :cancel {
      @is_down = false
      @may_press = false
      @pointer = @last_read
      if event is :cancel { return Interaction { was_canceled: true } }
      was_clicked = id_at(@judged_by else @previous, @pointer) == @holder
      return Interaction { was_released: true, was_clicked }
    }
  }

  @pointer = @last_read
  Interaction { is_held: true }
}

fn Model.press(edit self) -> Interaction {
  @pointer = @last_read
  @is_down = true
  @holder = id_at(@previous, @pointer)
  @judged_by = if @waiting.any(event => event is :release(_)) { @previous } else { none }
  Interaction { is_held: true, was_pressed: true }
}

// What a frame would find hovered, after one that declared these controls.
fn Model.hover_among(self, controls: [Placed]) -> Id? {
  under = id_at(controls, @pointer)
  if not @is_down or under == @holder { under } else { none }
}

fn Model.frame(edit self, turn: Turn) -> (List<Told>, Report) {
  listing = listing_of(turn.calls)
  was_down = @is_down
  was_hovered = @hovered
  before = @path.last()

  @waiting.extend(turn.events)
  var for_holder = @read_input()
  if @path.last() is some(position) {
    from = if for_holder.was_pressed { position } else { before else position }
    step = Offset { x: position.x - from.x, y: position.y - from.y }
    for_holder.drag = Drag { origin: @path[0], position, step }
  }

  @hovered = @hover_among(@previous)

  var told = List<Told>()
  for each in listing.controls {
    is_first = not told.any(earlier => earlier.id == each.id)
    base = if is_first and @holder == each.id { for_holder } else { Interaction {} }
    is_hovered = is_first and @hovered == each.id
    told.push(Told { id: each.id, interaction: Interaction { ..base, is_hovered } })
  }

  was_dragged = @holder is not none and @path.last() != before
  was_lost = @holder is some(id) and not listing.controls.any(each => each.id == id)
  if was_lost or not @is_down { @holder = none }
  @previous = listing.controls

  reasons = [
    listing.has_request,
    @waiting.any(event => event is :press(_) or (@is_down and event is :release(_) | :cancel)),
    @is_down != was_down,
    was_dragged,
    was_lost,
    @hovered != was_hovered,
    @hover_among(listing.controls) != @hovered,
  ]

  needs_frame = reasons.has(true)
  (told, Report { needs_frame, hovered: @hovered, holder: @holder, duplicates: listing.duplicates })
}

test "every frame agrees with a plain model" (steps: List<Step>) {
  var ui = Ui<Int>.new(), model = Model {}
  for turn in turns_of(steps) {
    (answers, report) = run_turn(edit ui, turn)
    expect (answers.controls, report) == model.frame(turn)
    expect answers.pointer == model.pointer
  }
}

test "a control is only held, dragged or clicked after its own press" (steps: List<Step>) {
  var ui = Ui<Int>.new(), pressed: Id? = none, x = 0, y = 0
  for turn in turns_of(steps) {
    controls = run_turn(edit ui, turn).0.controls
    expect controls.count(each => each.interaction.drag is not none) <= 1

    var still_pressed: Id? = none
    for each in controls {
      it = each.interaction
      expect (it.drag is not none) == (it.is_held or it.was_released or it.was_canceled)
      drag = it.drag else continue
      expect if it.was_pressed { pressed is none } else { pressed == each.id }

      if it.was_pressed { (x, y) = (drag.origin.x, drag.origin.y) }
      x += drag.step.x
      y += drag.step.y
      expect x == drag.position.x and y == drag.position.y
      if it.is_held { still_pressed = each.id }
    }

    pressed = still_pressed
  }
}

test "once no frame is needed, more frames would show nothing new" (steps: List<Step>) {
  var ui = Ui<Int>.new(), press_count = 0
  for turn in turns_of(steps) {
    press_count += turn.events.count(event => event is :press(_))
    (answers, report) = run_turn(edit ui, turn)
    var later = copy ui
    if report.needs_frame {
      // A caller that obeys the request does get to sleep, once it stops asking for frames itself.
      calls = if listing_of(turn.calls).has_request { [] } else { turn.calls }
      var frame_count = 1
      while run_turn(edit later, Turn { events: [], calls }).1.needs_frame {
        frame_count += 1
        expect frame_count <= 3 * press_count + 3
      }
    } else {
      for _ in 0..3 {
        (again, next_report) = run_turn(edit later, Turn { ..turn, events: [] })
        expect Answers { ..again, counts: answers.counts } == answers and next_report == report
      }
    }
  }
}

data Use { name: Name, is_only_declared: Bool }

test "state agrees with a list of when each name was last used" (frames: List<List<Use>>) {
  grace_frames = each(0, 2)
  var ui = Ui<Int>.new(grace_frames), counts: [Int?; 3] = [none; 3], last_used = [0; 3]
  for now, all_uses in frames {
    frame_uses = all_uses.first_items(3)
    _ = ui.frame([], (edit frame) => {
      for use in frame_uses {
        if use.is_only_declared {
          frame.control(use.name.name, square(0))
        } else {
          frame.remember(use.name.name, 0) += 1
        }
      }
    })

    for use in frame_uses {
      last_used[Int(use.name)] = now
      if not use.is_only_declared { counts[Int(use.name)] = (counts[Int(use.name)] else 0) + 1 }
    }

    for name in Name.all {
      if now - last_used[Int(name)] > grace_frames { counts[Int(name)] = none }
      expect ui.remembered(Id.of([name.name])) == counts[Int(name)]
    }
  }
}

test "state in any scope agrees with when its identity was last used" (steps: List<Step>) {
  grace_frames = each(0, 2)
  var ui = Ui<Int>.new(grace_frames), counts = Map<Id, Int>(), last_used = Map<Id, Int>()
  for now, turn in turns_of(steps) {
    listing = listing_of(turn.calls)
    var expected = List<Int>()
    for id in listing.counted {
      counts.increment(id)
      expected.push(counts[id])
    }

    expect run_turn(edit ui, turn).0.counts == expected

    for id in listing.counted + listing.controls.map(each => each.id) { last_used[id] = now }
    counts.retain((id, _) => now - last_used[id] <= grace_frames)
    for id, _ in last_used { expect ui.remembered(id) == counts.get(id) }
  }
}
