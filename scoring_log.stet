// Finds impossible events in long scoring logs, such as a goal after the final whistle.

pub module

part rules, state_maps, summaries
