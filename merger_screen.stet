// Screens a merger of two store chains by local market concentration, and tests or finds sales of
// stores that clear the flagged areas. README.md has an example.
//
// - To set up a study, use `inputs` on the text of its files, or `owners`, `region` and `deal`.
// - `terms` has the conditions that a deal can put on its remedy.
// - To ask about it, use `screening`, `sensitivity`, `remedy` and `search`.
// - `untimed` finds the missing travel times that could hide an overlap.
// - `concentration` and `thresholds` have the figures and the verdict for one market.
//
// "Sales" has two meanings in the public names. In `Store.sales`, `Outlet.sales`, `Sales`,
// `sales_by_owner` and `Least.sales`, it's takings, which are money. In `Deal.without_sales` and
// `inputs.read_sales`, it's stores being sold to buyers. The search, which deals with both, says
// "takings" for the first, and "sell", "sold" or "a sale" for the second.

pub module
