// Declarations and input for generated tests, which look for harms without the model. Their numbers
// are small, so that limits, steps and wheels often meet.
import widgets { Event, Extent, Offset, Ui }
import ../helpers { Arrival, deliver, extent, point, rect, wheel }
import ./scenes { Part, Region, Seen, list, show }

type Short = Int where -2 <= it <= 14
pub type Long = Int where -2 <= it <= 40
pub type Small = Int where -40 <= it <= 40

// One axis of a declaration.
pub data Sizes { viewport: Short, content: Long, step: Short }
pub data Declared { x: Sizes, y: Sizes }

pub fn Declared.scene(self, jump_to: Offset? = none) -> List<Part> {
  viewport = rect(0, 0, @x.viewport, @y.viewport)
  [list(viewport, extent(@x.content, @y.content), extent(@x.step, @y.step), jump_to, parts: [])]
}

// A wheel with the pointer on the viewport's corner, which even the smallest viewport has.
pub fn corner_wheel(x: Int, y: Int) -> List<Event> { [:move(point(0, 0)), wheel(x, y)] }

type Place = Int where 0 <= it <= 11
pub type Input = move(Place) | press(Place) | release(Place) | wheel(Small, Small) | leave | cancel

fn Input.event(self) -> Event {
  match self {
    :move(y) => :move(point(5, y))
    :press(y) => :press(point(5, y))
    :release(y) => :release(point(5, y))
    :wheel(x, y) => wheel(x, y)
    :leave => :leave
    :cancel => :cancel
  }
}

// Delivers the input to a new interface that declares this scene in every frame.
pub fn frames_of(arrivals: [Arrival<Input>], scene: [Part]) -> List<Seen> {
  var ui = Ui<Int>.new(), frames = List<Seen>()
  converted = arrivals.map(it => Arrival { input: it.input.event(), frames_after: it.frames_after })
  deliver(edit ui, converted, (edit running, events) => {
    seen = show(edit running, events, scene)
    frames.push(seen)
    seen.report
  })

  frames
}

// A region whose limit is (21, 21), partly hidden by a page whose limit is (3, 8).
pub fn nested(step: Extent, parts: [Part] = []) -> List<Part> {
  inner = list(rect(2, 4, 9, 9), extent(30, 30), step, parts: parts)
  viewport = rect(0, 1, 10, 10)
  [:region(Region { name: "page", viewport, content: extent(13, 18), parts: [inner] })]
}
