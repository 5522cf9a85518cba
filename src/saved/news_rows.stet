// The id and the time of a clarification or a reply, which sort in the order that they were saved.
// The id is from `tx.new_id`, so it follows earlier ones whatever the clock does. Those that an
// earlier release saved have an empty id, so they come first, in the order of their times.
pub type Stamp = (Text, Moment)
