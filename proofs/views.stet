// What a region is told, and so what its caller draws, is what the layout goes by.
import ./declarations { Inside }
import ./frames { Call }
import ./overlaps { corner_of, is_visible, stays_in_place }
import ../clip { Clip }
import ../layout { Area }
import ../widgets { Frame, Point, View }

// A region's view, and its position among the frame's controls.
pub data Drawn { index: Size, view: View }

// Each view has its region's offset and corner, and just the points that no viewport hides.
pub spec fn are_true(views: [Drawn], areas: [Area]) -> Bool {
  every it in views { it.index < areas.size and is_true(it.view, areas, it.index) }
}

spec fn is_true(view: View, areas: [Area], index: Int) -> Bool {
  areas.get(index)?.kind is some(:region(offset))
    and view.offset == offset
    and view.corner.x == corner_of(areas, index).x
    and view.corner.y == corner_of(areas, index).y
    and every point: Point {
      view.visible.contains(point) == is_visible(areas, index, point)
    }
}

// This is the clip for that region's contents.
spec fn is_clip_of(clip: Clip, areas: [Area], region: Int) -> Bool {
  clip.corner().x == corner_of(areas, region).x
    and clip.corner().y == corner_of(areas, region).y
    and every point: Point {
      clip.visible().contains(point) == is_visible(areas, region, point)
    }
}

spec fn is_right(frame: Frame<Int>, views: [Drawn]) -> Bool {
  are_true(views, frame.layout.areas)
    and is_clip_of(frame.clip, frame.layout.areas, frame.layout.open_region else -1)
}

spec fn has_grown(before: Frame<Int>, after: Frame<Int>) -> Bool {
  before.layout.areas.is_prefix_of(after.layout.areas)
    and after.layout.open_region == before.layout.open_region
    and after.clip == before.clip
}

proof fn stay_true(views: [Drawn], early: [Area], all: [Area]) {
  require are_true(views, early) and early.is_prefix_of(all)

  claim are_true(views, all)

  // A view's corner and visible part only depend on the areas up to its own.
  prove every it in views { is_true(it.view, all, it.index) } by {
    stays_in_place(early, all, it.index)
  }
}

data Broken {}

// Makes these calls, and keeps each region's view.
pub fn draw(edit frame: Frame<Int>, calls: [Call], edit views: List<Drawn>) {
  proved require is_right(frame, views)
  claim is_right(frame, views) and has_grown(old frame, frame)

  for call in calls { draw_one(edit frame, call, edit views) }
}

fn draw_one(edit frame: Frame<Int>, call: Call, edit views: List<Drawn>) {
  proved require is_right(frame, views)
  claim is_right(frame, views) and has_grown(old frame, frame)

  spec before = frame.layout.areas
  spec around = frame.layout.open_region else -1
  index = frame.layout.areas.size
  match call {
    :control(it) => {
      frame.control(it.name, it.rect, it.layer)
      proof stay_true(views, before, frame.layout.areas)
    }
    :scope(it) => frame.scope(it.name, (edit inner) => {
      draw(edit inner, it.calls, edit views)
      if it.does_fail { fail Broken {} }
    }) catch _ {}
    :region(it) => {
      Inside { content, jump_to, step } = it.inside
      frame.region(it.name, it.viewport, content, it.layer, jump_to, step, (edit inner, view) => {
        proof stays_in_place(before, inner.layout.areas, around)
        views.push(Drawn { index, view })
        draw(edit inner, it.calls, edit views)
        if it.does_fail { fail Broken {} }
      }) catch _ {}
    }
    :store(it) => frame.remember(it.name, 0) = it.value
    :request_frame => frame.request_frame()
  }

  proof stays_in_place(before, frame.layout.areas, around)
}
