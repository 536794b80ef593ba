# Reviews

## 2027-01-08, of 5cd8475: no bug found

### What I tried
All of it was from Rust, against a release build.

- **A brute-force model of my own, on about 300,000 small random weeks,** with changes, breaks and extra work taken one after another. It agreed on every shortage, timesheet, shift in breach, suggestion, break time, week's breaks and offer, and on their order. No call panicked or hung, and none put another shift in breach. The weeks had odd minutes, shifts that meet or cross the week's ends, breaks at a shift's edge or over all of it, no staff, no roles, repeated skills, many ties, and rules and wages of zero and of `u32::MAX`.
- **Bad arguments:** zero minutes, a backward span, an hour of 24 and unknown ids. Each is refused, and the rota still works.
- **Times with 100 staff,** with different start times, skills, plans and needs, a year's table, and availability given by the quarter hour. The week's breaks took 2.3 s at most, and offers for eight hours 0.4 s.
- **The gaps that README.md and NOTES.md name.** Those that could hurt someone are below.

### For the owner to decide
Each of these follows the rules as they're written. Unless it says otherwise, everyone is a cook on $15 an hour, with a longest stretch of 360 minutes, and breaks are of 30.

1. **Someone who has the day off still counts as cover.** A and B both have 09:00 to 17:00, and one cook is needed. B is sick, with time off all day, and has no longest stretch. `add_needed_breaks` gives A 12:45 to 13:15, which empties the kitchen, and no shortage is shown. `suggestions` also offers A's shift to someone who can't cook, since B "covers" it. B is still paid. Only `breaches` warns, until B's shift is removed. Should a shift count while its holder isn't free?
2. **One person can get two unpaid breaks where one would do** (NOTES.md, question 2). A needs no rest, and works 09:00 to 13:00, with a break from 12:45 to 13:00, and then 13:00 to 20:00. A gets 12:15 and 14:15, and is paid $146.25. With 14:15 alone there's no breach, and the pay is $153.75. That's hard to square with "nobody is given a break that they don't need". It never came up in the random weeks.
3. **People with the same hours need many calls, and some may be left without a break** (NOTES.md, question 1). 100 cooks work 09:00 to 17:00, and 90 are needed. Each call gives 10 breaks, and after nine calls the last 10 can get none. All would fit, ten at a time on each half hour from 10:30 to 15:00, but the first ten take 12:45. Those who are left are listed.
4. **Suggestions can take seconds, where README.md says about 0.1 s** for 100 staff, 10 roles and 500 shifts. Take `everyone_works_days()` in hosts/rust/tests/large.rs: `suggestions(0)` takes about 1 s, or 3 s if everyone has all ten skills. A similar week of mine took 5 s. It's slow when large crews start at odd minutes with no planned roles, and took under 1 s with ten roles and shifts on quarter hours. You've said that suggestions needn't be faster, but NOTES.md holds them to README.md's figure, so I left that figure for you. Passing a year of past shifts, and not just the nearest, makes them take over 10 s.
5. **A gap on next Monday morning brings an offer to start on Sunday night.** One cook is needed next Monday from 07:00 to 11:00, inside the table of needs. With a longest shift of 720, a cook who has no longest stretch is offered Sunday 23:45 to 11:00, at $168.75, of which over seven hours are while nobody is needed. That's because a call-in has to start this week. Should it be offered at all?
6. **A rule that's left out isn't missed.** If last Sunday's shift until 02:00 isn't passed, its holder is offered Monday at 06:00, though they need 11 hours' rest. If `shortest_break` is left at its default of zero, a break of one minute puts an eight-hour shift right. Neither gives a warning.
