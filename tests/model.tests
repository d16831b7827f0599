// Runs random sessions, in which controls come, go, overlap and clash while input arrives in
// bursts. The world is tiny, so that all of those happen often.
import widgets { Drag, Event, Id, Interaction, Offset, Point, Ui }
import ./helpers { Control, at, control, run, run_until_idle, square }

type Name = a | b | c
type Spot = left | right
type Input = move(Spot) | press(Spot) | release(Spot) | click(Spot) | leave | cancel

data Widget { name: Name, spot: Spot, is_raised: Bool }

// A frame declares the widgets of the last `show`.
type Step = send(Input) | show(List<Widget>) | frame | two_frames

data Turn { events: List<Event>, controls: List<Control> }

fn events_of(input: Input) -> List<Event> {
  match input {
    :move(spot) => [:move(at(Int(spot) * 10))]
    :press(spot) => [:press(at(Int(spot) * 10))]
    :release(spot) => [:release(at(Int(spot) * 10))]
    :click(spot) => events_of(:press(spot)) + events_of(:release(spot))
    :leave => [:leave]
    :cancel => [:cancel]
  }
}

// The frames that some steps describe. Idle ones at the end let the queued input play out.
fn turns_of(steps: [Step]) -> List<Turn> {
  var turns = List<Turn>(), events = List<Event>()
  var controls: List<Control> = [control("a", 0), control("b", 10)]
  for step in steps {
    match step {
      :send(input) => events.append(events_of(input))
      :show(shown) => {
        controls = shown.first_items(4).map(it => {
          control(it.name.name, Int(it.spot) * 10, if it.is_raised { 1 } else { 0 })
        })
      }
      :frame | :two_frames => turns.push(Turn { events: replace(edit events, []), controls })
    }

    if step is :two_frames { turns.push(Turn { events: [], controls }) }
  }

  for _ in 0..8 {
    turns.push(Turn { events: replace(edit events, []), controls })
  }

  turns
}

// The rules, written plainly. It keeps every event, and positions are just their x.
type Model {
  waiting: List<Event> = [],
  previous: List<Control> = [],
  last_read: Int? = none,
  x: Int? = none,
  is_down: Bool = false,
  holder: Text? = none,
  may_press: Bool = false,

  // Each point that has been read since the latest press, beginning with its own.
  path: List<Point> = [],

  // The controls that the release will be judged by, if it was waiting at the time of the press.
  judged_by: List<Control>? = none,
}

fn name_at(controls: [Control], x: Int?) -> Text? {
  under = List.filled_by(controls.size, index => index).filter(index => controls[index].rect.x == x)
  top = try under.sorted_by(index => controls[index].layer).last()
  name = controls[top].name
  if controls[..top].any(earlier => earlier.name == name) { none } else { name }
}

// Reads events up to the first that changes the button, and returns what the holder is told.
fn Model.read_input(edit self) -> Interaction {
  may_press = replace(edit @may_press, true)
  while not @waiting.is_empty() {
    if @waiting[0] is :press(_) and @is_down { @waiting.insert(0, :cancel) }
    if @waiting[0] is :press(_) and not may_press { return Interaction {} }

    event = @waiting.remove(0)
    if event is :press(_) { @path.clear() }
    if event is :move(point) | :press(point) | :release(point) {
      @last_read = point.x
      @path.push(point)
    }

    if event is :leave { @last_read = none }
    if event is :press(_) { return @press() }
    if @is_down and event is :release(_) | :cancel {
      @is_down = false
      @may_press = false
      @x = @last_read
      if event is :cancel { return Interaction { was_canceled: true } }
      was_clicked = name_at(@judged_by else @previous, @x) == @holder
      return Interaction { was_released: true, was_clicked }
    }
  }

  @x = @last_read
  Interaction { is_held: true }
}

fn Model.press(edit self) -> Interaction {
  @x = @last_read
  @is_down = true
  @holder = name_at(@previous, @x)
  @judged_by = if @waiting.any(event => event is :release(_)) { @previous } else { none }
  Interaction { is_held: true, was_pressed: true }
}

fn Model.frame(edit self, turn: Turn) -> List<Interaction> {
  @waiting.extend(turn.events)
  before = @path.last()
  var for_holder = @read_input()
  if @path.last() is some(position) {
    from = if for_holder.was_pressed { position } else { before else position }
    step = Offset { x: position.x - from.x, y: 0 }
    for_holder.drag = Drag { origin: @path[0], position, step }
  }

  under = name_at(@previous, @x)

  var interactions = List<Interaction>()
  for index, each in turn.controls {
    is_first = not turn.controls[..index].any(earlier => earlier.name == each.name)
    is_holder = is_first and @holder == each.name
    is_hovered = is_first and under == each.name and (is_holder or not @is_down)
    base = if is_holder { for_holder } else { Interaction {} }
    interactions.push(Interaction { ..base, is_hovered })
  }

  if not @is_down or not turn.controls.any(each => @holder == each.name) { @holder = none }
  @previous = turn.controls
  interactions
}

test "every frame agrees with a plain model" (steps: List<Step>) {
  var ui = Ui<Int>.new(), model = Model {}
  for turn in turns_of(steps) {
    outcome = run(edit ui, turn.events, turn.controls)
    expect outcome.interactions == model.frame(turn)
    expect outcome.pointer?.x == model.x
    expect outcome.report.holder == model.holder.map(name => Id.of([name]))
    expect outcome.report.duplicates.size
      == turn.controls.size - Set.of(turn.controls.map(each => each.name)).size
  }
}

test "a control is only held, dragged or clicked after its own press" (steps: List<Step>) {
  var ui = Ui<Int>.new(), pressed: Text? = none, dragged = 0
  for turn in turns_of(steps) {
    interactions = run(edit ui, turn.events, turn.controls).interactions
    expect interactions.count(it => it.drag is not none) <= 1

    var still_pressed: Text? = none
    for index, it in interactions {
      name = turn.controls[index].name
      expect (it.drag is not none) == (it.is_held or it.was_released or it.was_canceled)
      drag = it.drag else continue
      expect if it.was_pressed { pressed is none } else { pressed == name }

      dragged = (if it.was_pressed { 0 } else { dragged }) + drag.step.x
      expect drag.origin.x + dragged == drag.position.x
      if it.is_held { still_pressed = name }
    }

    pressed = still_pressed
  }
}

test "once no frame is needed, more frames would show nothing new" (steps: List<Step>) {
  var ui = Ui<Int>.new()
  for turn in turns_of(steps) {
    outcome = run(edit ui, turn.events, turn.controls)
    var later = copy ui
    if outcome.report.needs_frame {
      // A caller that obeys the request does get to sleep.
      expect run_until_idle(edit later, [], turn.controls).size <= 3 * steps.size + 3
    } else {
      for _ in 0..3 { expect run(edit later, [], turn.controls) == outcome }
    }
  }
}

data Use { name: Name, is_only_declared: Bool }

test "state agrees with a list of when each name was last used" (frames: List<List<Use>>) {
  grace_frames = each(0, 2)
  var ui = Ui<Int>.new(grace_frames), counts: [Int?; 3] = [none; 3], last_used = [0; 3]
  for now, all_uses in frames {
    frame_uses = all_uses.first_items(3)
    _ = ui.frame([], (edit frame) => {
      for use in frame_uses {
        if use.is_only_declared {
          frame.control(use.name.name, square(0))
        } else {
          frame.remember(use.name.name, 0) += 1
        }
      }
    })

    for use in frame_uses {
      last_used[Int(use.name)] = now
      if not use.is_only_declared { counts[Int(use.name)] = (counts[Int(use.name)] else 0) + 1 }
    }

    for name in Name.all {
      if now - last_used[Int(name)] > grace_frames { counts[Int(name)] = none }
      expect ui.remembered(Id.of([name.name])) == counts[Int(name)]
    }
  }
}
