# input_queue

A small ring for keyboard, pointer and touch events that merges motion under pressure and always
keeps room for the matching release.
