// A fixed ring for keyboard, pointer and touch events.

pub module
