// Screens a merger of two store chains by local market concentration, and tests or finds sales of
// stores that clear the flagged areas. README.md has an example.
//
// - To set up a study, use `inputs` on the text of its files, or `owners`, `region` and `deal`.
// - `terms` has the conditions that a deal can put on its remedy.
// - To ask about it, use `screening`, `sensitivity`, `remedy` and `search`.
// - `untimed` finds the missing travel times that could hide an overlap.
// - `concentration` and `thresholds` have the figures and the verdict for one market.

pub module
