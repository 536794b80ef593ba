# Notes

## Open questions
- **Which week does a Sunday night shift belong to?** For hours, limits and pay, all of it belongs to the week in which it starts. A payroll that splits it at midnight would need that changed.
- **Is a shortage that moves to another role a new one?** Here it is. A change that mends a cook's gap by opening a server's is refused, though no more people are missing than before.
- **May someone who is over their weekly limit swap to a shorter shift?** Only if that brings them within the limit. They can always hand a shift to a substitute.
- **What is cost?** Wages, with an optional overtime rate for each person. Breaks are unpaid, and don't count toward the weekly limit.

## Rules that must always hold
1. Nobody counts toward two roles at the same moment, or toward a role that they can't do.
2. Nobody counts toward any role while they're on a break or off shift.
3. A suggested swap or substitute never gives anyone a shift that they aren't available for, that cuts into their rest, or that takes them over their weekly limit.
4. A suggested swap, substitute or break never leaves any role shorter than it was, at any moment.
5. Every minute of an overnight shift is counted exactly once.
6. I'm never told that we're short when the people on duty could cover it by changing roles.
7. Every workable substitute and swap is offered, cheapest first.
