// Undo and redo. A step keeps only the stretch of the story that changed.
import ./draft { Cell, Draft }

// Replaces all but the first `head` cells and the last `tail`.
type Patch { head: Size, tail: Size, cells: List<Cell> }

fn Patch.between(from: Draft, to: Draft) -> Patch {
  shorter = min(from.size(), to.size())
  var head = 0, tail = 0
  while head < shorter and from.cells[head] == to.cells[head] { head += 1 }
  while head + tail < shorter
      and from.cells[from.size() - 1 - tail] == to.cells[to.size() - 1 - tail] {
    tail += 1
  }

  Patch { head, tail, cells: to.cells[head..to.size() - tail] }
}

fn Patch.apply(self, story: Draft) -> Draft {
  Draft { cells: story.cells[..@head] + @cells + story.cells[story.size() - @tail..] }
}

// The way back from a change, and where the cursor was before it.
type Step { patch: Frozen<Patch>, cursor: Size }

fn Step.between(from: Draft, to: Draft, cursor: Size) -> Step {
  Step { patch: Frozen.of(Patch.between(from, to)), cursor }
}

// It has to be told of every change, since each step applies only to the story that followed it.
pub type History { past: List<Step>, future: List<Step> }

pub fn History.new() -> History { History { past: [], future: [] } }

pub fn History.record(edit self, before: Draft, cursor: Size, after: Draft) {
  @past.push(Step.between(after, before, cursor))
  @future.clear()
}

// Makes a change part of the step that was last recorded.
pub fn History.extend(edit self, before: Draft, after: Draft) {
  last = @past.pop() else panic("a step is recorded before it's extended")
  @record(last.patch.apply(before), last.cursor, after)
}

// Returns the earlier story and its cursor.
pub fn History.undo(edit self, story: Draft, cursor: Size) -> (Draft, Size)? {
  take_step(edit @past, edit @future, story, cursor)
}

pub fn History.redo(edit self, story: Draft, cursor: Size) -> (Draft, Size)? {
  take_step(edit @future, edit @past, story, cursor)
}

fn take_step(
  edit from: List<Step>,
  edit to: List<Step>,
  story: Draft,
  cursor: Size,
) -> (Draft, Size)? {
  step = try from.pop()
  restored = step.patch.apply(story)
  to.push(Step.between(restored, story, cursor))
  (restored, step.cursor)
}
