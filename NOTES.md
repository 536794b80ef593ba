# Notes

## Rules that must always hold
1. Nobody counts toward two roles at the same moment, or toward a role that they can't do.
2. Coverage shows everyone who is on shift, except during their breaks and their time off. It shows nobody else, and puts no more people in a role than it needs.
3. I'm never told that we're short when the people on duty could cover it by changing roles, even if that takes them off their planned roles.
4. Nobody is taken off their planned role when as many places could be filled with more people in theirs.
5. The shortages that I'm shown are exactly the gaps in the coverage. If I'm shown none, no minute of the week is short.
6. The breaches are exactly this week's shifts that break a rule. Nobody is shown in breach, or refused, just for not being free during a break.
7. Every minute of an overnight shift is counted exactly once.
8. No swap, substitute or extra work breaks anyone's availability, time off, rest or weekly limit, or has them go too long without a break, even together with another of their shifts.
9. No swap, substitute, break or extra work leaves any role shorter than it was, at any moment.
10. Every workable substitute and swap is suggested, cheapest first, and its added cost is what it adds to the timesheets.
11. A change only moves shifts that the two people held, and that start and end when the suggestion said.
12. Every safe break that starts on a quarter hour is listed, and each is as long as I asked for. None comes before one that splits the work better. Take all of the stretches that the shift would then be part of, longest first, with any that isn't there as zero. The time with the shorter stretch at the first difference comes first, and if there's no difference, the earlier.
13. When the week's breaks go in at once, nobody is given a break that they don't need at their shift's turn, or one that still leaves their shift going too long. I'm told of every break that was added, and of every shift that still goes too long.
14. Everyone who could help with a shortage within my limits is offered, and each offer would be accepted, mending and costing exactly what it says. I never pay for extra work that mends nothing.
15. A workable change or a safe break is never refused. A refusal alters nothing, and gives a true reason. Taking extra work, or putting in the week's breaks, alters nothing else about the week.
16. Once I've said what time it is, nobody's work before then alters. No change moves a shift that has started, and no new break or added work starts in the past.

## Other rules that a user would notice
- The time that a week gives can be before its start or after its end.
- Someone who lists no availability has none.
- Breaks don't count toward the weekly limit. One that's too short to end a stretch counts toward that stretch's length, though it's still unpaid.
- A break can be added at any minute, though break times are on quarter hours.
- Only the shifts that move are judged, so a breach on another of someone's shifts doesn't block a change. Someone who is over their weekly limit can hand a shift to a substitute, but can only swap to a shorter one if that brings them within it.
- A shift that would go too long for someone isn't suggested for them until it has its break.
- A kept change is refused if an edit has moved its shift to another position, even though the shift is still in the week.
- A lengthened shift is judged as a whole, so one that's already in breach can't be lengthened.
- The shortest call-in and the longest shift can be any number of minutes, even zero. They only limit what's offered, and not what can be taken.
- The longest shift goes by one shift, breaks included. Someone who needs no rest may be offered a call-in that meets a shift of theirs, however long the two are together, if their longest stretch allows it.
- A refusal for a new shortage shows one piece of it, of a quarter hour at most, with all who would then be missing. It may be one that the time off of an altered shift's holder has already caused.
- If a week has several problems, any real one may be named.
- A break that's wrong in several ways is refused for the first of its shift's ends, that shift's other breaks, being in the past and a new shortage. A shift in a change is refused for the first of its holder, its hours and being in the past.
- Extra work that's wrong in several ways is refused for the first of its person, its role, the shift that it lengthens, the week's bounds, being in the past, double booking, its holder's rules and mending nothing.
- A request with an unknown role and a shortest call-in above its longest shift is refused for the role.
- With up to about 100 staff, suggestions and offers have to stay about as quick as README.md says. They needn't be quick beyond that.
