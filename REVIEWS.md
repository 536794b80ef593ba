# Reviews

The owner has since decided these. Points 1, 3, 7, 8 and 9 were mended, as README.md now describes, and the others stay as built.

## 2027-01-08, of 5cd8475: no bug found

### What I tried
All of it was from Rust, against a release build.

- **A brute-force model of my own, on about 300,000 small random weeks,** with changes, breaks and extra work taken one after another. It agreed on every shortage, timesheet, shift in breach, suggestion, break time, week's breaks and offer, and on their order. No call panicked or hung, and none put another shift in breach. The weeks had odd minutes, shifts that meet or cross the week's ends, breaks at a shift's edge or over all of it, no staff, no roles, repeated skills, many ties, and rules and wages of zero and of `u32::MAX`.
- **Bad arguments:** zero minutes, a backward span, an hour of 24 and unknown ids. Each is refused, and the rota still works.
- **Times with 100 staff,** with different start times, skills, plans and needs, a year's table, and availability given by the quarter hour. The week's breaks took 2.3 s at most, and offers for eight hours 0.4 s.
- **The gaps that README.md and NOTES.md name.** Those that could hurt someone are below.

### For the owner to decide
Each of these follows the rules as they're written. Unless it says otherwise, everyone is a cook on $15 an hour, with a longest stretch of 360 minutes, and breaks are of 30.

1. **Someone who has the day off still counts as cover.** A and B both have 09:00 to 17:00, and one cook is needed. B is sick, with time off all day, and has no longest stretch. `add_needed_breaks` gives A 12:45 to 13:15, which empties the kitchen, and no shortage is shown. `suggestions` also offers A's shift to someone who can't cook, since B "covers" it. B is still paid. Only `breaches` warns, until B's shift is removed. Should a shift count while its holder isn't free?
2. **One person can get two unpaid breaks where one would do** (NOTES.md, question 2). A needs no rest, and works 09:00 to 13:00, with a break from 12:45 to 13:00, and then 13:00 to 20:00. A gets 12:15 and 14:15, and is paid $146.25. With 14:15 alone there's no breach, and the pay is $153.75. That's hard to square with "nobody is given a break that they don't need". It never came up in the random weeks.
3. **People with the same hours need many calls, and some may be left without a break** (NOTES.md, question 1). 100 cooks work 09:00 to 17:00, and 90 are needed. Each call gives 10 breaks, and after nine calls the last 10 can get none. All would fit, ten at a time on each half hour from 10:30 to 15:00, but the first ten take 12:45. Those who are left are listed.
4. **Suggestions can take seconds, where README.md says about 0.1 s** for 100 staff, 10 roles and 500 shifts. Take `everyone_works_days()` in hosts/rust/tests/large.rs: `suggestions(0)` takes about 1 s, or 3 s if everyone has all ten skills. A similar week of mine took 5 s. It's slow when large crews start at odd minutes with no planned roles, and took under 1 s with ten roles and shifts on quarter hours. You've said that suggestions needn't be faster, but NOTES.md holds them to README.md's figure, so I left that figure for you. Passing a year of past shifts, and not just the nearest, makes them take over 10 s.
5. **A gap on next Monday morning brings an offer to start on Sunday night.** One cook is needed next Monday from 07:00 to 11:00, inside the table of needs. With a longest shift of 720, a cook who has no longest stretch is offered Sunday 23:45 to 11:00, at $168.75, of which over seven hours are while nobody is needed. That's because a call-in has to start this week. Should it be offered at all?
6. **A rule that's left out isn't missed.** If last Sunday's shift until 02:00 isn't passed, its holder is offered Monday at 06:00, though they need 11 hours' rest. If `shortest_break` is left at its default of zero, a break of one minute puts an eight-hour shift right. Neither gives a warning.

## 2027-01-08, a second look, of 2941805: no bug found

### What I tried
I looked where the review above didn't, again from Rust against a release build.

- **About 1,500 full-size weeks,** with 10 to 100 staff and up to 12 roles. The numbers missing agreed with a minimum-cost flow of my own at 150,000 moments. Shuffling the staff and shifts, and cutting availability and breaks into pieces, changed no shortage, timesheet, shift in breach, break time, suggestion or offer. About 800 changes and 800 offers that I took cost what they said, and were refused a second time. Those offers mended what they said, and those swaps were offered from both sides at the same cost.
- **One week running into the next,** in 300 fortnights, some with a change of clocks. Each minute was on just one week's timesheets, and both weeks showed the same coverage where their tables overlap.
- **Life inside a Rust program:** eight threads with small stacks reading one rota, a rota passed from thread to thread, and 700,000 changes and refusals, over which memory didn't grow. Also the wording of some refusals, `clock_span` from every minute of every day, and the small caller against README.md.
- **Times with 100 staff,** with breaks of up to two hours, shifts of twelve, 20 roles, and needs that vary by the quarter hour. Offers took 0.4 s at most. For the week's breaks, see point 12.
- **A week that changes while people are still answering,** and the named gaps that the review above doesn't list.

### For the owner to decide
These follow the rules as they're written too. A and B are cooks on $15 and $16 an hour, with a longest stretch of 360 minutes, and breaks are of 30.

7. **A swap can be for a shift that's already been worked.** On Thursday, A books off Friday's 17:00 to 23:00. The first suggestion, at $0, is a swap for B's Monday from 09:00 to 15:00. It's accepted, and the timesheets then pay A for the Monday that B worked. Likewise, `add_needed_breaks` on Thursday puts an unpaid break in a Monday 09:00 to 17:00 that was worked straight through, and its pay falls from $120 to $112.50. README.md only warns that *offers* may be in the past. Should the rota be told what time it is?
8. **A suggestion that's been kept can hand over other hours than were agreed.** A has Monday, Tuesday and Wednesday, as shifts 0 to 2, and B is asked to take Tuesday. Meanwhile A is sick on Monday, and that shift is removed, as README.md says to do. B says yes, `apply` accepts the kept suggestion, and B gets *Wednesday*. It can happen within one rota too: B is asked to take A's 09:00 to 12:00, A's offer to stay until 15:00 is taken, and `apply` then gives B all six hours. Should a change name the hours as well as the people?
9. **Nothing warns when the holder of last week's or next week's shift is off.** This is point 1, but `breaches` is silent too, though README.md says to look there. A has Sunday 22:00 to this Monday 06:00, and time off all Monday, when one cook is needed until 06:00. There's no breach, no shortage and no offer for B, who is free. At the week's other end, B's Sunday night shift is given a break at 01:45 that only A's next Monday shift covers, though A has that day off.
10. **The first suggestion can be a swap for the very same hours** (NOTES.md names this). A and B both have Friday 17:00 to 23:00, and A's night off isn't entered as time off. Swapping the two shifts comes first, at $0, ahead of a real substitute at $6, though it changes nobody's hours. Should it be offered?
11. **`clock_span` gives wrong pay, with no warning, in a week when the clocks change** (README.md says not to use it then). With `Week::end` at 10,140, Saturday 22:00 to 06:00 is paid as 480 minutes, and not 540. Next Monday's 00:00 to 06:00 is on this week's timesheet, as well as on its own week's.
12. **Breaks of an hour can take longer than README.md's slowest case of about 3 s.** Take the week of `breaks_when_nobody_can_be_spared` in hosts/rust/tests/large.rs, which took 1.6 s here, and need one fewer in each role except in the first quarter of each hour. `add_needed_breaks(60)` takes 4.2 s, or 5.4 s with shifts of twelve hours. With planned roles it's under 2 s. Is that still "a few seconds"?
