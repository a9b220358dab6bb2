// When her duties have her working, and when they keep her from resting. Every limit starts here.
part workload_spec

import ./agreement { Measure, OnCall }
import ./schedule { Duty }
import ./timeline { Timeline, covers }

// Whether a duty adds to her work, or interrupts her rest.
pub fn affects(duty: Duty, measure: Measure, on_call: OnCall) -> Bool {
  match duty.kind {
    :shift | :call_out => true
    :on_call => match measure {
      :work => on_call.is_work
      :rest => on_call.breaks_rest
    }
  }
}

pub fn merge(duties: [Duty], measure: Measure, on_call: OnCall) -> Timeline {
  claim every minute: Int {
    covers(result.spans, minute) == match measure {
      :work => is_working(duties, on_call, minute)
      :rest => is_disturbed(duties, on_call, minute)
    }
  }

  Timeline.of(duties.filter(duty => affects(duty, measure, on_call)).map(duty => duty.span))
}
