# Restaurant shift rota

A library for a scheduling program in Rust. Give it a week's staff, rules and shifts, and the people needed each quarter hour. It returns shortages, safe break times, and the substitutes and swaps that work for both people, cheapest first. It can put in the week's breaks in one go. For a shortage, it finds who can come early, stay on or be called in. Names, messages and display stay in your program.

## Build it and try it

```sh
stet release rota.stet --lib rust -o dist/rust
cargo run --manifest-path hosts/rust/Cargo.toml
```

That runs the small caller in hosts/rust, which takes a manager through a week at a bistro, and then a sick call and a week's breaks:

```text
Short this week:
  1 bartender, Sun 23:00 to Mon 01:00
The best of Ben's 7 safe break times:
  Sat 19:45 to Sat 20:15
  Sat 19:30 to Sat 20:00
  Sat 20:00 to Sat 20:30
Ana can't work Fri 17:00 to Fri 23:00:
  -$6.00 Eli takes it
  +$1.00 swap for Eli's Sun 16:00 to Sun 23:00
  +$12.00 Fay takes it
  +$30.00 Dev takes it
Another week, Ana is sick for Mon 15:00 to Mon 23:00.
Her shift has 0 suggestions.
Extra work, of which we take the first:
  +$96.00 Ben is called in, Mon 15:00 to Mon 21:00, mending 360 minutes
  +$120.00 Cleo is called in, Mon 15:00 to Mon 21:00, mending 360 minutes
Extra work, of which we take the first:
  +$60.00 Cleo is called in, Mon 20:00 to Mon 23:00, mending 120 minutes
That leaves 0 shortages and 0 breaches.
A third week's breaks, in one go:
  Ben gets Mon 16:45 to Mon 17:15
  Cleo gets Mon 18:45 to Mon 19:15
Still going too long:
  Ben's Fri 15:00 to Fri 23:00
```

`test/hosts.sh` runs the caller's tests.

## Use it

Add `stet_rota = { path = "dist/rust" }` to your dependencies.

```rust
use stet_rota::*;

fn main() -> Result<(), Box<dyn std::error::Error>> {
    // One bartender (role 0) is needed on Friday, from 20:00 until 02:00.
    let at = |hour| TimeOfDay { hour, minute: 0 };
    let friday_night = clock_span(4, &at(20), &at(2))?;
    let mut needed = vec![vec![0]; 8 * 96];
    for quarter in friday_night.start / 15..friday_night.end / 15 {
        needed[quarter as usize][0] = 1;
    }

    let bartender = |hourly_cents, time_off| Person {
        skills: vec![0],
        wage: Wage::with_defaults(hourly_cents),
        rest: RestRules::with_defaults(11 * 60),
        weekly_limit: 40 * 60,
        available: vec![Span { start: 0, end: 8 * 24 * 60 }],
        time_off,
    };

    // Person 0 has the shift, and has asked for the night off.
    let staff = vec![bartender(1500, vec![friday_night]), bartender(1600, vec![])];
    let shifts = vec![Shift { person: 0, span: friday_night, role: Some(0), breaks: vec![] }];
    let mut rota = Rota::new(&Week::with_defaults(1, needed, staff, shifts))?;

    let suggestions = rota.suggestions(0)?;
    assert_eq!((suggestions[0].change.to, suggestions[0].added_cents), (1, 600));
    rota.apply(&suggestions[0].change)?;
    assert!(rota.breaches()?.is_empty() && rota.shortages()?.is_empty());
    Ok(())
}
```

| Call | What it gives |
|-|-|
| `Rota::new(&week)` | A rota, or why the week makes no sense, such as a double booking |
| `coverage()` | Who fills which role in each quarter hour, who is spare and how many are missing |
| `shortages()` | Each unbroken time for which a role is short |
| `timesheets()` | Each person's minutes and pay |
| `breaches()` | The shifts that break their holders' rules |
| `break_times(shift, minutes)` | The safe breaks, starting with those that split the work best |
| `add_needed_breaks(minutes)` | Gives a break to each shift that goes too long, and lists those breaks and the shifts that still do |
| `suggestions(shift)` | The workable substitutes and swaps, by added cost |
| `offers(&request)` | Who can come early, stay on or be called in for a shortage, starting with those who mend the most |
| `add_break(shift, &span)`, `apply(&change)`, `add_extra_work(&work)` | Tests the break, the change or the work again, and makes it or says why not |
| `to_week()` | The week as it stands. For any other change, edit that and make a new rota |

- **Ids are positions** in your own lists of roles, staff and shifts.
- **A `Change` names the start and end of each shift that it moves,** as well as the people. So a suggestion that you've kept is refused if either now differs. A break that's been added since makes no difference.
- **Times are minutes since the week began,** up to 366 days either way. `clock_span` works them out from the clock. In a week when the clocks change, pass the minutes that really elapse instead, and set `Week::end`.
- **Set `Week::now` once the week is under way,** or nothing counts as past. No change then moves a shift that started before that minute, and no new break or added work starts before it. Starting at that very minute is allowed, and a shift that's under way can still get a break or end later. Coverage, shortages, timesheets, breaches and the shifts that still go too long take in the past as well. The rota has no clock, so make a new one with the new time before you ask it anything or take a kept answer.
- **Pass the nearest shifts of the weeks before and after,** or rest can't be checked against them.
- **Someone on time off is no cover,** for just those minutes, whichever week their shift belongs to. The shift is still paid, and in breach if it's this week's. Someone who is only outside their availability still counts.
- **Enter a split day as one shift with a long break.** Availability and time off go by the minutes that are worked, so the person needn't be free in between. Rest and double booking go by the whole shift, from its start to its end. So two shifts would need a full rest between them, and nobody can work another shift during a break.
- **Give each shift its planned role** if it has one. It helps decide which role is reported short, and so who can stand in (see below).
- **The table of needs has to reach the end of the week, and of Sunday night's shifts,** which is why the example has eight days. Otherwise `Rota::new` fails with `NeedsEndBeforeWeek` or `NeedsEndEarly`.

With 100 staff, 10 roles and 500 shifts, coverage takes about 25 ms, and a shift's suggestions about 0.1 s. One rota is for one restaurant, of up to about 100 staff, and the suggestions slow down steeply beyond that. They take from 2 to 12 s with 400 staff, and from 20 s to two and a half minutes with 1,000, depending on the shift.

With 100 staff, the offers for eight hours, with a longest shift of twelve, take about 0.2 s, or 0.4 s if most of the staff are in at once. Asking about a whole week that's short throughout takes about 2.5 s, or 10 s with no limit on the longest shift.

With 100 staff and 500 shifts that all need a break, putting them in takes about 0.2 s. It's slowest when few or none can be spared, since most of a shift's times are then tested, and that takes up to about 3 s.

## The week's breaks in one go

A shift *goes too long* if it's this week's, and is part of a stretch that's longer than its holder's longest, even if its breach shows another rule. `add_needed_breaks(minutes)` goes through those shifts in order, and gives each the first of the `break_times` that it has at its turn, with the earlier shifts' breaks in. It returns the breaks that were `added`, and the shifts that are `still_too_long`, both in shift order. Like `break_times`, it refuses zero minutes.

A shift gets no break if:

- **an earlier shift's break has put it right,** as can happen when two shifts meet.
- **it has no safe time, or would still go too long with its first.** Breaks are unpaid, so it's left for you to see to.

**The call doesn't look for the best fit for everyone,** and never goes back to an earlier shift. So one shift may take the only time that would have done for a later one, which is then listed, though other times would have suited both. And where two of someone's shifts run together, the first keeps its break even if the second's turns out to be enough for both.

## Extra work

An `ExtraWork` names a person, the role that it's for, the span that's added, and any shift that it `lengthens`. That shift starts sooner or ends later, and keeps its position, breaks and planned role. With no shift it's a call-in: a new last shift with no breaks, planned for the role if the person has that skill. Work *mends* a minute if its role then has fewer people missing, which may be because a colleague moves over.

An `OfferRequest` gives a role, a span, the shortest call-in and the longest shift. `offers` returns the best early start and late finish for each shift, and the best call-in for each person, with new starts and ends on quarter hours. The best mends the most minutes of your span, and then adds the fewest. A tie goes to the fewest minutes at which nobody is needed, and then to the earliest start.

- **To cover a sick call,** give the person time off, and try `suggestions`. If there are none, ask for offers for the shortage that the time off leaves. Their shift is paid and in breach until you shorten it, or remove it from the week as `cover_a_sick_call` does in hosts/rust/src/main.rs.
- **Ask again after you take an offer.** Each is worked out as if it were the only one, so the others may then mend less, or be refused.

## Who fills which role

At each minute, coverage goes by these, in order:

1. Fill as many places as the people on duty can.
2. Of the ways that do, have the most people in their own shift's planned role.
3. Of those, fill the earliest role as far as possible, then the next, and so on.

A tie that's left may go either way, but the same week always gives the same answer. Shortages, break times, suggestions and refusals all follow from this coverage.

**In judging a break or a change, the shifts that it alters count as worked,** even in their holders' time off. So a sick cook's substitute still has to keep the kitchen covered.

**The cheapest suggestion may be someone who lacks the shift's planned skill.** A substitute needn't have it, so long as no role ends up shorter, as when a colleague can move over or the shift is spare. The same goes for a swap. If the skill matters anyway, look at the person's `skills` before you take a suggestion.

**A substitute is refused if a shortage would move to another role,** even when they can do all that the shift's holder can. Where the plan doesn't settle their role, an earlier role that's already short gets them, which can leave the holder's place empty. Giving every shift a planned role doesn't always prevent that. It can happen when:

- the shift has no planned role
- its planned role isn't needed for part of the shift, or for all of it
- a colleague can fill its planned role, which frees the substitute for another

A substitute who can't do the planned role can move a shortage too, since no colleague is taken off their own planned role just to keep a shortage where it was.

## What's proved

These hold for every week and any number of staff, in any call that returns. The claims are on the calls in rota.stet, with a few more in src/.

The proofs only know the week that you pass in. They know nothing of what you leave out, such as a neighboring week's shift, or next week's needs past the end of the table.

Someone is *at work* when they're on shift and not on a break, which is what pay and breaches go by. They're *on duty* when they're at work and don't have that minute off.

Each person has *five rules*: availability, time off, rest, weekly limit, and longest stretch without a break. A role is *left shorter* if it lacks more people than it did, at any minute.

### The week

- **`Rota::new` accepts exactly the weeks that make sense,** and no later call spoils that. Ids name something, the table of needs has every role and reaches the end of the week and of its shifts, breaks are inside their shifts and don't overlap, and nobody is double booked. The week may still be short of people, or break someone's rules.
- **Once a week says what time it is, no call alters who is at work before then,** or the time itself.
- **Coverage** shows everyone who is on duty, and nobody else, for each minute of the table of needs. So no place is shown as filled by someone who has that time off. Nobody counts toward two roles at once, or toward one that they can't do. No role has more people than it needs, and the places that are left are shown as missing.
- **No other way to share out the people on duty is better,** as "Who fills which role" ranks them. That settles how many people each role gets.
- **Shortages** are exactly the gaps in that coverage, in order of time and then of role. Each is listed once, for as long as the same number are missing. If there are none, the people on duty can fill every place all week.
- **Timesheets** count each working minute of this week's shifts exactly once, overnight or not. Each minute is paid at the ordinary rate, or past the threshold at the overtime rate. Each person's total is rounded once, with half a cent going up.
- **Breaches** are exactly this week's shifts that break one of their holders' five rules. Each names the first that it breaks, in the order above.
- **Availability and time off go by the minutes that someone works.** No change or extra work gives anyone a minute for which they aren't free, and nobody has to be free during a break.
- **A stretch only ends with `shortest_break` minutes off in a row.** So shifts that meet run together, and so do breaks. If you leave `shortest_break` at zero, one minute off is enough. A shift is judged by each stretch that it's part of.

### Substitutes and swaps

- **A change is accepted just when it's workable.** It's between two people, and each gives up only a shift of their own, from this week, that has the start and end named and didn't start in the past. Each shift that moves keeps its new holder's five rules, and no role is left shorter than if those shifts had been worked. An accepted change leaves no role shorter in the coverage that you're shown, either.
- **Nobody is handed a shift that starts or ends at another time than the change said.**
- **Suggestions** are exactly the workable changes for the shift, once each, cheapest first. At the same cost, substitutes come first in staff order, and then swaps in shift order.

### Breaks

- **A break is accepted just when it's safe.** It's inside one of this week's shifts without touching either end, doesn't start in the past, overlaps none of that shift's breaks, and leaves no role shorter with that shift counted as worked. An accepted break leaves no role shorter in the coverage that you're shown, either. A safe break may still leave the shift going too long.
- **Break times** are exactly the safe breaks of your length that start on a quarter hour, once each, with their true `longest_stretch`. The one that leaves the shortest such stretch comes first. A tie goes by the second longest stretch, then the third and so on, with a missing one as zero, and last by the earlier time.
- **`add_needed_breaks` takes the shifts in order, and tries the first break time that each has at its turn.** A shift gets that break just when it then goes too long, and the break puts it right. Together the breaks leave no role shorter.
- **Each shift that gets a break went too long at its turn, and doesn't after the call.** That doesn't make them the fewest breaks, or the best fit for everyone.
- **The answer lists exactly the breaks that were added, and exactly the shifts that still go too long,** once each and in shift order.

### Extra work

- **Extra work is accepted just when all of these hold:**
  - Its person and its role exist.
  - Any shift that it lengthens is theirs and this week's, and the work meets its start or its end.
  - The time that it adds doesn't start in the past.
  - The whole shift then starts this week, ends within the table of needs, double books nobody and keeps its holder's five rules.
  - It mends a minute: the coverage then shows fewer people missing from its role.
- **Extra work leaves no role shorter, and puts no shift in breach.**
- **Offers** are exactly the best early start and late finish for each shift, and the best call-in for each person. Each is the best of all the work that would be accepted, keeps to your lengths and to quarter hours, and mends a minute of your span. `mended_minutes` is how many minutes of your span it mends.
- **Offers that mend more come first, and then the cheaper.** At a tie, lengthened shifts go in shift order, with coming early before staying on, and then call-ins in staff order.

### Costs and refusals

- **`added_cents`** is what a suggestion or an offer adds to the total of this week's timesheets.
- **A change, a break or extra work alters nothing else,** and nor does `add_needed_breaks`.
- **A refused change, break or piece of extra work alters nothing, and the reason given is true.** So is the reason for a refused week.
- **`suggestions` and `break_times` only refuse a shift that isn't this week's.** `offers` only refuses an unknown role, or a shortest call-in that's above the longest shift. That's once the arguments are in range: a break of zero minutes, or a span that doesn't end after it starts, is turned away before the call begins.

## What's only tested

- **That each call returns,** without a panic or an endless loop. The calls are compared with a slow model on small random weeks, and run from Rust with 100 staff. Coverage is also checked by another method on crews of up to 300. The times given above are only measured.
- That a change or a break never puts a shift that didn't move in breach.
- That `add_needed_breaks` refuses zero minutes, and then alters nothing.
- That `coverage` gives a quarter hour as one piece if no shift or break starts or ends inside it, nor the time off of anyone who is at work.
- The Rust caller, and passing values to and from it.

Arguments' ranges are checked as they come in, and some indexes and sums are checked at run time. No proof covers the wording of error messages.
