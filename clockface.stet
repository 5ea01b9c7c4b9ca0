// Builds repeating clock-face timetables, and checks the transfers at their hubs.

pub module

must be proved
must only panic explicitly
