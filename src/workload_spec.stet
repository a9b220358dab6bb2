// What work and a disturbance mean, minute by minute, straight from the duties as they were listed.
part of workload

pub spec fn is_working(duties: [Duty], on_call: OnCall, minute: Int) -> Bool {
  any duty in duties {
    duty.span.start <= minute < duty.span.end and (duty.kind is not :on_call or on_call is :work)
  }
}

pub spec fn is_disturbed(duties: [Duty], on_call: OnCall, minute: Int) -> Bool {
  any duty in duties {
    duty.span.start <= minute < duty.span.end
      and (duty.kind is not :on_call or on_call is not :rest)
  }
}
