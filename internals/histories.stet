// The steps that a plane remembers.

import ./peaks { Peak }
import ./steps { OpenStep, Side, Step }

// The most finished steps that a history keeps. With a limit of 0, a plane has no history at all.
pub type Limit = Int where it >= 1

pub type History<T: Equal + Copy + Owned> {
  pub open: OpenStep<T>,
  pub readonly limit: Limit,
  pub readonly steps: Deque<Step<T>>,  // The finished steps, from the oldest to the newest.
  pub readonly done: Size,  // This many of them can be undone, and the rest wait to be redone.
  peak_steps: Peak,
}
  claim @done <= @steps.size <= @limit

pub fn History.new(limit: Limit) -> History<T> {
  History { open: OpenStep.new(), limit, steps: Deque(), done: 0, peak_steps: Peak.new() }
}

// Makes a step the newest to undo. Those that were waiting to be redone are forgotten, and so is
// the oldest if the limit would be passed.
pub fn History.keep(edit self, take step: Step<T>) {
  spec all = (old @steps).items()[..old @done] + [old step]
  claim identical(@steps.items(), all[max(all.size - @limit, 0)..]) and @done == @steps.size
  claim identical(@open, old @open) and @limit == old @limit

  while @steps.size > @done {
    invariant @done <= @steps.size <= old @steps.size
    invariant identical(@steps.items(), (old @steps).items()[..@steps.size])

    @steps.pop_back()
  }

  @steps.push_back(step)
  if @steps.size > @limit { @steps.pop_front() }
  @done = @steps.size

  @peak_steps.rise_to(@steps.size)
  if @peak_steps.should_shrink(@steps.size) { @steps.shrink_to_fit() }
}

// Goes back to the start of the step to undo, or on to the end of the step to redo. Returns that
// step's position, or none if there's no such step.
pub fn History.move_to(edit self, side: Side) -> Size? {
  match side {
    :start if @done > 0 => {
      @done -= 1
      @done
    }
    :end if @done < @steps.size => {
      @done += 1
      @done - 1
    }
    else => none
  }
}
