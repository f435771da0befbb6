// The stage times: who plays where, and when.
import ./calendar { Minute }
import ./permit { Permit }

// One act's time on a stage. It has stopped by the minute `ends`.
pub data Slot { stage: Text, act: Text, starts: Minute, ends: Minute }

pub type Programme { slots_by_stage: Map<Text, List<Slot>> }
  claim every _, slots in @slots_by_stage { are_in_order(slots) }

  // The calendar can show each act's times.
  claim every _, slots in @slots_by_stage {
    every slot in slots {
      calendar.is_in_range(slot.starts) and calendar.is_in_range(slot.ends)
    }
  }

// No slot is empty, and none overlaps another.
spec fn are_in_order(slots: [Slot]) -> Bool {
  every later, slot in slots {
    slot.starts < slot.ends and every earlier in 0..later { slots[earlier].ends <= slot.starts }
  }
}

pub spec fn Programme.slots(self, stage: Str) -> [Slot] {
  if @slots_by_stage.get(stage) is some(slots) { slots } else { [] }
}

pub table SlotProblem | message: Str {
  unknown_stage       | "the permit has no such stage"
  backwards           | "the act has to end after it starts"
  outside_permit      | "the act is outside the permit's dates"
  overlap             | "another act is on that stage at the time"
}

pub fn Programme.new() -> Programme {
  claim every stage: Text { result.slots(stage).is_empty() }

  Programme { slots_by_stage: Map() }
}

// Slots may be added in any order.
pub fn Programme.add(edit self, permit: Permit, take slot: Slot) fails SlotProblem {
  // No act is lost or made up.
  claim every stage: Text {
    every each: Slot {
      @slots(stage).has(each)
        == ((old self).slots(stage).has(each)
          or succeeds and each == old slot and stage == each.stage)
    }
  }

  if not permit.has_stage(slot.stage) { fail :unknown_stage }
  if slot.ends <= slot.starts { fail :backwards }

  // With a mistyped date, the stage would seem to be off and so answer for nothing.
  if slot.ends <= permit.starts() or slot.starts >= permit.ends() { fail :outside_permit }
  if not calendar.is_in_range(slot.starts) or not calendar.is_in_range(slot.ends) {
    fail :outside_permit
  }

  edit slots = @slots_by_stage.get_or_insert(slot.stage, [])
  position = slots.partition_point(earlier => earlier.ends <= slot.starts)
  if slots.get(position) is some(later) and later.starts < slot.ends { fail :overlap }
  slots.insert(position, slot)
}

// Returns the slot that's on at `minute`, or else the next one.
pub fn Programme.current_or_next(self, stage: Str, minute: Minute) -> Slot? {
  slots = try @slots_by_stage.get(stage)
  slots.get(slots.partition_point(slot => slot.ends <= minute))
}

pub fn Programme.playing(self, stage: Str, minute: Minute) -> Slot? {
  claim if result is some(slot) {
    @slots(stage).has(slot) and slot.starts <= minute < slot.ends
  }

  claim every slot in @slots(stage) {
    if slot.starts <= minute < slot.ends { result == slot }
  }

  slot = try @current_or_next(stage, minute)
  if slot.starts <= minute { slot } else { none }
}

// Returns the slots that have any minute from `starts` up to `ends`.
pub fn Programme.between(self, stage: Str, starts: Minute, ends: Minute) -> List<Slot> {
  claim every slot: Slot {
    result.has(slot)
      == (@slots(stage).has(slot) and starts < ends and slot.starts < ends and starts < slot.ends)
  }

  slots = @slots_by_stage.get(stage) else return []
  slots.filter(slot => max(slot.starts, starts) < min(slot.ends, ends))
}
