// Rules about several calls, each stated on a function that makes those calls. This file is only
// here for its proofs, and the package's users can't import it.
import ./widgets { Event, Frame, Id, Interaction, Point, Rect, Report, Ui }

pub data Control { scope: Text, name: Text, rect: Rect, layer: Int }

// Whatever a frame declares, at most one control has the pointer, and at most one is hovered.
pub fn declare_all(edit frame: Frame<Int>, controls: [Control]) -> List<Interaction> {
  claim result.count(is_active) <= 1
  claim result.count(it => it.is_hovered) <= 1

  var results = List<Interaction>()
  for each in controls {
    invariant results.count(is_active) <= (if frame.has_told_holder() { 1 } else { 0 })
    invariant results.count(it => it.is_hovered) <= (if frame.has_told_hovered() { 1 } else { 0 })

    results.push(
      frame.scope(each.scope, (edit inner) => inner.control(each.name, each.rect, each.layer))
    )
  }

  results
}

fn is_active(it: Interaction) -> Bool { it != Interaction { is_hovered: it.is_hovered } }

pub fn run(edit ui: Ui<Int>, events: [Event], controls: [Control]) -> Report {
  ui.frame(events, (edit frame) => { _ = declare_all(edit frame, controls) })
}
