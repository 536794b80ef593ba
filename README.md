# Restaurant shift rota

A library for a scheduling program in Rust. Give it a week's staff, rules and shifts, and the people needed each quarter hour. It returns shortages, safe break times, and the substitutes and swaps that work for both people, cheapest first. It can put in the week's breaks in one go. For a shortage, it finds who can come early, stay on or be called in. Names, messages and display stay in your program.

## Build it and try it

```sh
stet release rota.stet --lib rust -o dist/rust
cargo run --manifest-path hosts/rust/Cargo.toml
```

That runs the small caller in hosts/rust, which takes a manager through a week at a bistro, and then a sick call and a week's breaks:

```text
Short this week:
  1 bartender, Sun 23:00 to Mon 01:00
The best of Ben's 7 safe break times:
  Sat 19:45 to Sat 20:15
  Sat 19:30 to Sat 20:00
  Sat 20:00 to Sat 20:30
Ana can't work Fri 17:00 to Fri 23:00:
  -$6.00 Eli takes it
  +$1.00 swap for Eli's Sun 16:00 to Sun 23:00
  +$12.00 Fay takes it
  +$30.00 Dev takes it
Another week, Ana is sick for Mon 15:00 to Mon 23:00.
Her shift has 0 suggestions.
Extra work, of which we take the first:
  +$96.00 Ben is called in, Mon 15:00 to Mon 21:00, mending 360 minutes
  +$120.00 Cleo is called in, Mon 15:00 to Mon 21:00, mending 360 minutes
Extra work, of which we take the first:
  +$60.00 Cleo is called in, Mon 20:00 to Mon 23:00, mending 120 minutes
That leaves 0 shortages and 0 breaches.
A third week's breaks, in one go:
  Ben gets Mon 16:45 to Mon 17:15
  Cleo gets Mon 18:45 to Mon 19:15
Still going too long:
  Ben's Fri 15:00 to Fri 23:00
```

`test/hosts.sh` runs the caller's tests.

## Use it

Add `stet_rota = { path = "dist/rust" }` to your dependencies.

```rust
use stet_rota::*;

fn main() -> Result<(), Box<dyn std::error::Error>> {
    // One bartender (role 0) is needed on Friday, from 20:00 until 02:00.
    let at = |hour| TimeOfDay { hour, minute: 0 };
    let friday_night = clock_span(4, &at(20), &at(2))?;
    let mut needed = vec![vec![0]; 8 * 96];
    for quarter in friday_night.start / 15..friday_night.end / 15 {
        needed[quarter as usize][0] = 1;
    }

    let bartender = |hourly_cents, time_off| Person {
        skills: vec![0],
        wage: Wage::with_defaults(hourly_cents),
        rest: RestRules::with_defaults(11 * 60),
        weekly_limit: 40 * 60,
        available: vec![Span { start: 0, end: 8 * 24 * 60 }],
        time_off,
    };

    // Person 0 has the shift, and has asked for the night off.
    let staff = vec![bartender(1500, vec![friday_night]), bartender(1600, vec![])];
    let shifts = vec![Shift { person: 0, span: friday_night, role: Some(0), breaks: vec![] }];
    let mut rota = Rota::new(&Week::with_defaults(1, needed, staff, shifts))?;

    let offers = rota.suggestions(0)?;
    assert_eq!((offers[0].change.to, offers[0].added_cents), (1, 600));
    rota.apply(&offers[0].change)?;
    assert!(rota.breaches()?.is_empty() && rota.shortages()?.is_empty());
    Ok(())
}
```

| Call | What it gives |
|-|-|
| `Rota::new(&week)` | A rota, or why the week makes no sense, such as a double booking |
| `coverage()` | Who fills which role in each quarter hour, who is spare and how many are missing |
| `shortages()` | Each unbroken time for which a role is short |
| `timesheets()` | Each person's minutes and pay |
| `breaches()` | The shifts that break their holders' rules |
| `break_times(shift, minutes)` | The safe breaks, starting with those that split the work best |
| `add_needed_breaks(minutes)` | Gives a break to each shift that goes too long, and lists those breaks and the shifts that still do |
| `suggestions(shift)` | The workable substitutes and swaps, by added cost |
| `offers(&request)` | Who can come early, stay on or be called in for a shortage, starting with those who mend the most |
| `add_break(shift, &span)`, `apply(&change)`, `add_extra_work(&work)` | Tests the break, the change or the work again, and makes it or says why not |
| `to_week()` | The week as it stands. For any other change, edit that and make a new rota |

- **Ids are positions** in your own lists of roles, staff and shifts.
- **Times are minutes since the week began,** up to 366 days either way. `clock_span` works them out from the clock. In a week when the clocks change, pass the minutes that really elapse instead, and set `Week::end`.
- **Pass the nearest shifts of the weeks before and after,** or rest can't be checked against them.
- **Enter a split day as one shift with a long break.** Availability and time off go by the minutes that are worked, so the person needn't be free in between. Rest and double booking go by the whole shift, from its start to its end. So two shifts would need a full rest between them, and nobody can work another shift during a break.
- **Give each shift its planned role** if it has one. It helps decide which role is reported short, and so who can stand in (see below).
- **The table of needs has to reach the end of the week, and of Sunday night's shifts,** which is why the example has eight days. Otherwise `Rota::new` fails with `NeedsEndBeforeWeek` or `NeedsEndEarly`.

With 100 staff, 10 roles and 500 shifts, coverage takes about 25 ms, and a shift's suggestions about 0.1 s. One rota is for one restaurant, of up to about 100 staff, and the suggestions slow down steeply beyond that. They take from 2 to 12 s with 400 staff, and from 20 s to two and a half minutes with 1,000, depending on the shift.

With 100 staff, the offers for eight hours, with a longest shift of twelve, take about 0.2 s, or 0.4 s if most of the staff are in at once. Asking about a whole week that's short throughout takes about 2.5 s, or 10 s with no limit on the longest shift.

With 100 staff and 500 shifts that all need a break, putting them in takes about 0.2 s. It's slowest when nobody can be spared, since every time is then tested, and that takes up to about 3 s.

## The week's breaks in one go

A shift *goes too long* if it's this week's, and is part of a stretch that's longer than its holder's longest, even if its breach shows another rule. `add_needed_breaks(minutes)` goes through those shifts in order, and gives each the first of the `break_times` that it had just before the call. It returns the breaks that were `added`, and the shifts that are `still_too_long`, both in shift order. Like `break_times`, it refuses zero minutes.

A shift gets no break if:

- **an earlier shift's break has put it right,** as can happen when two shifts meet.
- **it has no safe time, or would still go too long with its first.** Breaks are unpaid, so it's left for you to see to.
- **its first time is no longer safe,** because an earlier shift's break has used up the cover. Two cooks with the same hours are shown the same time, and if one is needed, only the first gets it. Call again to give the other their new first time. Where many people have the same hours, keep calling until nothing is added.

## Extra work

An `ExtraWork` names a person, the role that it's for, the span that's added, and any shift that it `lengthens`. That shift starts sooner or ends later, and keeps its position, breaks and planned role. With no shift it's a call-in: a new last shift with no breaks, planned for the role if the person has that skill. Work *mends* a minute if its role then has fewer people missing, which may be because a colleague moves over.

An `OfferRequest` gives a role, a span, the shortest call-in and the longest shift. `offers` returns the best early start and late finish for each shift, and the best call-in for each person, with new starts and ends on quarter hours. The best mends the most minutes of your span, and then adds the fewest. A tie goes to the fewest minutes at which nobody is needed, and then to the earliest start.

- **To cover a sick call,** give the person time off, and try `suggestions`. If there are none, remove the shift from the week, make a new rota and ask for offers, as `cover_a_sick_call` does in hosts/rust/src/main.rs. A shift counts toward coverage until it's removed, even if it's in breach, and without the time off they'd be offered their own hours.
- **Ask again after you take an offer.** Each is worked out as if it were the only one, so the others may then mend less, or be refused.
- **The rota doesn't know the time of day,** so an offer may start at a time that has already passed.

## Who fills which role

At each minute, coverage goes by these, in order:

1. Fill as many places as the people at work can.
2. Of the ways that do, have the most people in their own shift's planned role.
3. Of those, fill the earliest role as far as possible, then the next, and so on.

A tie that's left may go either way, but the same week always gives the same answer. Shortages, break times, suggestions and refusals all follow from this coverage.

**The cheapest offer may be someone who lacks the shift's planned skill.** A substitute needn't have it, so long as no role ends up shorter, as when a colleague can move over or the shift is spare. The same goes for a swap. If the skill matters anyway, look at the person's `skills` before you take an offer.

**A substitute is refused if a shortage would move to another role,** even when they can do all that the shift's holder can. Where the plan doesn't settle their role, an earlier role that's already short gets them, which can leave the holder's place empty. Giving every shift a planned role doesn't always prevent that. It can happen when:

- the shift has no planned role
- its planned role isn't needed for part of the shift, or for all of it
- a colleague can fill its planned role, which frees the substitute for another

A substitute who can't do the planned role can move a shortage too, since no colleague is taken off their own planned role just to keep a shortage where it was.

## What's proved

These hold for every week and any number of staff, in any call that returns. The claims are on the calls in rota.stet.

- **Coverage** has one post for each person at work, and none for anyone who is on a break or off shift. Nobody counts toward two roles at once or toward one that they can't do, and no role has more people than it needs. What's missing is what's needed less who is counted. Each minute of the table of needs is in exactly one piece.
- **No other way to share out the people at work is better** by the three rules above, at any minute. Those rules settle how many people each role gets.
- **Shortages** are exactly the gaps in that coverage. Each is listed once, for the whole of the time that the same number are missing, in order of time and then of role. If there are none, the people at work can fill every place at every minute of the week.
- **Timesheets** count each working minute of this week's shifts exactly once, overnight or not. Each minute is paid at the ordinary rate, or past the threshold at the overtime rate, and the total is rounded once, with a half going up.
- **Breaches** are exactly this week's shifts that break their holders' availability, time off, rest, weekly limit or longest stretch without a break. Each gives the first of those that it breaks.
- **Availability and time off go by the minutes that someone works.** No change gives anyone a minute of work for which they aren't free. If a breach or a refusal says that they aren't free, that's so at a minute when they'd be working, and not just during a break.
- **A stretch goes by the minutes that someone works.** Only `shortest_break` minutes off in a row end it, so shifts that meet run together, and so do breaks. A shift is judged by each stretch that it's part of.
- **A change is accepted if it's workable, and only then.** That means that it's between two people, who held the shifts that move, and those shifts are this week's. Each shift that moves keeps all five of its new holder's rules, and no role is left shorter at any minute.
- **Suggestions** are exactly the workable changes for the shift, once each, cheapest first. At the same cost, substitutes come first in staff order, and then swaps in shift order. `added_cents` is what the change adds to the total of everyone's timesheets.
- **A break is accepted if it's safe, and only then.** That means that it's inside one of this week's shifts without touching either end, overlaps none of that shift's breaks, and leaves no role shorter at any minute.
- **Break times** are exactly the safe breaks of the length that you asked for that start on a quarter hour. Each is listed once, with its true `longest_stretch`. They go by all of the stretches that the shift would then be part of. The time whose longest is shorter comes first, then the one whose second longest is, and so on, with a stretch that isn't there as zero. If all are equal, the earlier comes first.
- **A change or a break alters nothing else.** One that's refused alters nothing, and the reason given is true. `suggestions` and `break_times` only refuse a shift that isn't this week's.
- **When the week's breaks go in at once,** the shifts take their turns in order. A shift gets a break just when, at its turn, it goes too long, and the first of the break times that it had before the call is still safe and would put it right. That time is the break that it gets.
- **Each shift that gets one of those breaks** went too long before the call, and doesn't afterward. Together they leave no role shorter at any minute.
- **The answer lists exactly the breaks that were added, and exactly the shifts that still go too long,** once each and in shift order. Nothing else about the week alters.
- **Extra work is accepted just when** it names a person and a role, and meets any shift that it lengthens, which is theirs and this week's; the resulting shift starts this week, ends within the table of needs, double books nobody and keeps all five of its holder's rules; and it mends a minute. Mending means that the coverage shows fewer people missing from its role.
- **Extra work alters nothing else,** leaves no role shorter at any minute, and puts no shift in breach. A refusal alters nothing, and the reason given is true.
- **Offers** are exactly the best early start and late finish for each shift, and the best call-in for each person, of all the work that would be accepted, keeps to your lengths and to quarter hours, and mends a minute of your span. `mended_minutes` is how many of those it mends, and `added_cents` is what it adds to the total of everyone's timesheets. Those that mend more come first, and then the cheaper. At a tie, lengthened shifts go in shift order, with coming early before staying on, and then call-ins in staff order. `offers` only refuses an unknown role, or a shortest call-in that's above the longest shift.
- **`Rota::new` accepts exactly the weeks that make sense,** and no change, break or extra work spoils that. Ids name something, the table of needs has every role and reaches the end of the week and of its shifts, breaks are inside their shifts and don't overlap, and nobody is double booked. When it refuses a week, the problem that it names is a real one.

The proofs stop at the week that you pass in. They know nothing of a neighboring week's shift that you leave out, or of next week's needs past the end of the table.

## What's only tested

- **That each call returns,** without a panic or an endless loop. The calls are compared with a slow model on small random weeks, and run from Rust with 100 staff. Coverage is also checked by another method on crews of up to 300. The times given above are only measured.
- That a change or a break never puts a shift that didn't move in breach.
- That `add_needed_breaks` refuses zero minutes, and then alters nothing.
- That `coverage` gives a quarter hour as one piece if no shift or break starts or ends inside it.
- The Rust caller, and passing values to and from it.

Arguments' ranges are checked as they come in, and some indexes and sums are checked at run time. No proof covers the wording of error messages.
