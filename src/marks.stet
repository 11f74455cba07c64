// Finds the crew's last word on a render.
import ./faults { Fault }
import ./listing { Distrust, Mark, Render }

spec fn covers(mark: Mark, render: Render) -> Bool {
  mark.span.first <= render.number <= mark.span.last and render.finished <= mark.time
}

// Whether an approval covers the render, and is later than any rejection that does.
pub spec fn is_approved(render: Render, marks: [Mark]) -> Bool {
  any mark in marks {
    mark.ruling == :approve and covers(mark, render) and every other in marks {
      if other.ruling == :reject and covers(other, render) { other.time < mark.time }
    }
  }
}

// Whether a rejection from this time covers the render, and no later mark does.
pub spec fn is_rejected_at(render: Render, marks: [Mark], time: Moment) -> Bool {
  any mark in marks {
    mark.ruling == :reject and covers(mark, render) and mark.time == time
  }
    and every mark in marks {
      if covers(mark, render) { mark.time <= time }
    }
}

pub spec fn is_marked(render: Render, marks: [Mark]) -> Bool {
  any mark in marks { covers(mark, render) }
}

fn deciding(render: Render, marks: [Mark]) -> Mark? {
  // A mark never decides a render that finished after it.
  claim if result is some(mark) { marks.has(mark) and render.finished <= mark.time }

  claim (result is not none) == is_marked(render, marks)
  claim (result is some(mark) and mark.ruling == :approve) == is_approved(render, marks)
  claim if result is some(mark) and mark.ruling == :reject {
    is_rejected_at(render, marks, mark.time)
  }

  marks
    .filter(mark => mark.span.has(render.number) and render.finished <= mark.time)
    .max_by(mark => (mark.time, mark.ruling == :reject))
}

pub spec fn is_distrusted(render: Render, distrust: Distrust) -> Bool {
  distrust.get(render.machine) is some(periods)
    and any period in periods { period.start <= render.finished <= period.end }
}

// Why a render has to be redone, whatever it shows. A mark outranks distrust.
pub fn objection(render: Render, marks: [Mark], distrust: Distrust) -> Fault? {
  claim if is_approved(render, marks) {
    result is none
  } else if is_marked(render, marks) {
    result is some(:rejected(time)) and is_rejected_at(render, marks, time)
  } else if is_distrusted(render, distrust) {
    result == Fault.distrusted
  } else {
    result is none
  }

  if deciding(render, marks) is some(mark) {
    return if mark.ruling == :reject { :rejected(mark.time) } else { none }
  }

  periods = try distrust.get(render.machine)
  if periods.any(period => period.start <= render.finished <= period.end) {
    :distrusted
  } else {
    none
  }
}

pub fn has_approval(render: Render, marks: [Mark]) -> Bool {
  claim result == is_approved(render, marks)

  deciding(render, marks)?.ruling == :approve
}
