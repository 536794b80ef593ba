# Notes

## Rules that must always hold
1. Nobody counts toward two roles at the same moment, or toward a role that they can't do.
2. Nobody counts toward any role while they're on a break or off shift. I'm never told that a place is filled by someone who has that time off.
3. A suggested swap or substitute never gives anyone a minute of work for which they aren't free, or a shift that cuts into their rest or takes them over their weekly limit.
4. A suggested swap, substitute or break never leaves any role shorter than it was, at any moment.
5. Every minute of an overnight shift is counted exactly once.
6. I'm never told that we're short when the people on duty could cover it by changing roles.
7. Every workable substitute and swap is offered, cheapest first.
8. Nobody is taken off their planned role when as many places could be filled with more people in theirs.
9. Keeping to the plan never leaves a place empty that moving people could fill without emptying another.
10. Coverage shows everyone who is at work and doesn't have that minute off, and puts no more people in a role than it needs.
11. The shortages that I'm shown are exactly the gaps in the coverage, and the breaches are exactly this week's shifts that break a rule.
12. A workable change or a safe break is never refused, and the reason for a refusal is true.
13. A change only moves shifts that the two people held.
14. A suggestion's added cost is what it adds to the timesheets.
15. Every safe break that starts on a quarter hour is offered, and each is as long as I asked for.
16. Nobody is offered a shift that has them go too long without a break, even together with another of their shifts.
17. Nobody is refused or shown in breach just for not being free during a break.
18. No break time comes before one that splits the work better. Take all of the stretches that the shift would then be part of, longest first, with any that isn't there as zero. The time with the shorter stretch at the first difference comes first, and if there's no difference, the earlier.
19. If I'm shown no shortages, no minute of the week is short.
20. Extra work never breaks its person's availability, time off, rest, weekly limit or longest stretch, and never leaves any role shorter.
21. I never pay for extra work that mends nothing.
22. Everyone who could help within my limits is offered, and each offer would be accepted, mending and costing exactly what it says.
23. Taking extra work alters nothing else. A refusal alters nothing, and gives a true reason.
24. When the week's breaks go in at once, nobody is given a break that they don't need at their shift's turn, or one that still leaves their shift going too long.
25. I'm told of every break that was added, and of every shift that still goes too long. Nothing else about the week alters.
26. Once I've said what time it is, nobody's work before then alters. No change moves a shift that has started, and no new break or added work starts in the past.
27. Nobody is handed a shift that starts or ends at another time than the suggestion said.

## Other rules that a user would notice
- For hours, limits and pay, all of a Sunday night shift belongs to the week in which it starts.
- In judging a break or a change, the shifts that it alters count as worked in spite of time off. So a refusal for a new shortage may name one that the time off has already caused.
- The time that a week gives can be before its start or after its end.
- A shortage that moves to another role is a new one. A change that mends a cook's gap by opening a server's is refused, though no more people are missing than before.
- Someone who is over their weekly limit may swap to a shorter shift only if that brings them within it. Being over doesn't stop them from handing a shift to a substitute.
- Cost is wages, with an optional overtime rate for each person. Breaks are unpaid, and don't count toward the weekly limit.
- A substitute needn't have the shift's planned skill, so long as no role ends up shorter. The cheapest offer may then lack that skill.
- Only whole shifts that start this week change hands, and they keep their breaks and planned role.
- A kept change is refused if an edit has moved its shift to another position, even though the shift is still in the week.
- A swap may offer someone a shift that overlaps the one they give up. Time off is what keeps a night free.
- Only the shifts that move are judged, so a breach on another of someone's shifts doesn't block a change.
- A shift that goes too long without a break for someone isn't offered to them until it has its break.
- Availability and time off go by the minutes that are worked, so a person needn't be free during a break of any length. Someone who lists no availability has none.
- Rest and double booking go by the whole of each of a person's shifts, from its start to its end, so a split day is entered as one shift with a long break.
- A safe break is one that doesn't start in the past, and leaves no role shorter. It may still leave too long a stretch, which its `longest_stretch` shows, since a long shift can need two.
- Break times are offered on quarter hours, though one can be added at any minute. A new break can't touch either end of its shift.
- A break that's too short to end a stretch counts toward that stretch's length, though it's still unpaid.
- When the week's breaks go in at once, the shifts take their turns in order. Whether a shift needs a break, which time it gets, and whether that puts it right, go by the week with the earlier shifts' breaks in it.
- A shift that got no break isn't listed as going too long if a later shift's break has put it right.
- A shift that breaks several rules is reported for the first of availability, time off, rest, the weekly limit and breaks.
- At the same cost, substitutes come first, in staff order, and then swaps, in shift order.
- Each person's pay is rounded once for the week, to the nearest cent, with a half rounded up.
- A refusal for a new shortage shows one piece of it, of a quarter hour at most, with all who would then be missing.
- A week is refused unless its table of needs takes in every minute up to the week's own end, and up to the end of its last shift. If a week has several problems, any real one may be named.
- Shortages are reported for all of the table of needs, including any part that runs into next week.
- A lengthened shift is judged as a whole, so one that's already in breach can't be lengthened.
- Extra work that's wrong in several ways is refused for the first of its person, its role, the shift that it lengthens, the week's bounds, being in the past, double booking, its holder's rules and mending nothing.
- A request with an unknown role and a shortest call-in above its longest shift is refused for the role.
- The shortest call-in and the longest shift can be any number of minutes, even zero. They only limit what's offered, and not what can be taken.
- The longest shift goes by one shift, breaks included. Someone who needs no rest may be offered a call-in that meets a shift of theirs, however long the two are together, if their longest stretch allows it.
- One rota is one restaurant, of up to about 100 staff. Suggestions and offers of extra work have to stay about as quick as README.md says at that size, and needn't be quick beyond it.
