// Undoes an edit that ends in a mistake. Each key is acted on at once, so a refused 70 has already
// been accepted as 7, and the plan has to go back to what it was before that.
import ./rules/drafts { Accepted }

// What was accepted when the focus entered a field, or none while it isn't in one.
pub var before: Accepted? = none

pub fn begin(accepted: Accepted) { @before = accepted }

pub fn end() { @before = none }

// A touch can make a choice without moving the focus, and a later mistake mustn't undo it.
pub fn keep(accepted: Accepted) {
  if @before is not none { begin(accepted) }
}
