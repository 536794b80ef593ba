# Restaurant shift rota

This is a library for a restaurant's scheduling program in Rust. When someone asks for a night off, it finds the substitutes and swaps that work for both people and leave the restaurant no shorter, and lists them cheapest first. It also shows where the week is short, finds safe times for breaks, and finds who can work extra to fill a gap.

You give it a week's staff, rest rules and shifts, and the people who are needed each quarter hour. Names, messages and display stay in your program.

## Find someone to take a shift

Build the library as a crate, and add `stet_rota = { path = "dist/rust" }` to your dependencies.

```sh
stet release rota.stet --lib rust -o dist/rust
```

This program describes a week, asks who could take a bartender's Friday night, and makes the cheapest change.

```rust
use stet_rota::*;

fn main() -> Result<(), Box<dyn std::error::Error>> {
    // One bartender (role 0) is needed on Friday, from 20:00 until 02:00.
    let at = |hour| TimeOfDay { hour, minute: 0 };
    let friday_night = clock_span(4, &at(20), &at(2))?;
    let mut needed = vec![vec![0]; 8 * 96];
    for quarter in friday_night.start / 15..friday_night.end / 15 {
        needed[quarter as usize][0] = 1;
    }

    let bartender = |hourly_cents, time_off| Person {
        skills: vec![0],
        wage: Wage::with_defaults(hourly_cents),
        rest: RestRules::with_defaults(11 * 60),
        weekly_limit: 40 * 60,
        available: vec![Span { start: 0, end: 8 * 24 * 60 }],
        time_off,
    };

    // Person 0 has the shift, and has asked for the night off.
    let staff = vec![bartender(1500, vec![friday_night]), bartender(1600, vec![])];
    let shifts = vec![Shift { person: 0, span: friday_night, role: Some(0), breaks: vec![] }];
    let mut rota = Rota::new(&Week::with_defaults(1, needed, staff, shifts))?;

    // Person 1 can take it, which adds $6 to the week's wages.
    let suggestions = rota.suggestions(0)?;
    assert_eq!((suggestions[0].change.to, suggestions[0].added_cents), (1, 600));
    rota.apply(&suggestions[0].change)?;
    assert!(rota.breaches()?.is_empty() && rota.shortages()?.is_empty());
    Ok(())
}
```

A *suggestion* is a `Change` and what it costs. The change is either a substitute, who takes the whole shift with its breaks and planned role, or a swap for one of that person's shifts. You can keep a suggestion while someone thinks it over, since `apply` tests it again, and refuses it if a shift's holder or hours now differ. A break that's been added since doesn't count as other hours.

There are three things to know before you take the first suggestion.

- **Only time off keeps a night free.** Without it, a swap for the very same hours may come first.
- **The cheapest suggestion may be someone who lacks the shift's planned skill.** That's allowed so long as no role ends up shorter, as when a colleague can move over or the shift is spare. If the skill matters anyway, look at the person's `skills`.
- **A substitute is refused if a shortage would move to another role,** even when they can do all that the shift's holder can. "Who fills which role" below says when that happens.

## The calls

| Call | What it does |
|-|-|
| `Rota::new(&week)` | Makes a rota, or says why the week makes no sense. |
| `suggestions(shift)` | Lists the substitutes and swaps for a shift. |
| `coverage()` | Shows who fills which role in each quarter hour, who is spare and how many are missing. |
| `shortages()` | Lists each unbroken time for which a role is short. |
| `timesheets()` | Gives each person's minutes and pay. |
| `breaches()` | Lists the shifts that break their holders' rules. |
| `break_times(shift, minutes)` | Lists the safe times for a break. |
| `add_needed_breaks(minutes)` | Puts in the week's breaks in one go. |
| `offers(&request)` | Lists who can come early, stay on or be called in for a shortage. |
| `apply(&change)`, `add_break(shift, &span)`, `add_extra_work(&work)` | Each alters the rota, or says why it can't. |
| `to_week()` | Returns the week as it stands. For any other change, edit that and make a new rota. |

The small caller in hosts/rust takes a manager through a week at a bistro, a sick call and a week's breaks. Once the crate is built, `cargo run --manifest-path hosts/rust/Cargo.toml` prints this:

```text
Short this week:
  1 bartender, Sun 23:00 to Mon 01:00
The best of Ben's 7 safe break times:
  Sat 19:45 to Sat 20:15
  Sat 19:30 to Sat 20:00
  Sat 20:00 to Sat 20:30
Ana can't work Fri 17:00 to Fri 23:00:
  -$6.00 Eli takes it
  +$1.00 swap for Eli's Sun 16:00 to Sun 23:00
  +$12.00 Fay takes it
  +$30.00 Dev takes it
Another week, Ana is sick for Mon 15:00 to Mon 23:00.
Her shift has 0 suggestions.
Extra work, of which we take the first:
  +$96.00 Ben is called in, Mon 15:00 to Mon 21:00, mending 360 minutes
  +$120.00 Cleo is called in, Mon 15:00 to Mon 21:00, mending 360 minutes
Extra work, of which we take the first:
  +$60.00 Cleo is called in, Mon 20:00 to Mon 23:00, mending 120 minutes
That leaves 0 shortages and 0 breaches.
A third week's breaks, in one go:
  Ben gets Mon 16:45 to Mon 17:15
  Cleo gets Mon 18:45 to Mon 19:15
Still going too long:
  Ben's Fri 15:00 to Fri 23:00
```

## Describe your week

- **Ids are positions** in your own lists of roles, staff and shifts.
- **Times are minutes since the week began,** up to 366 days either way. `clock_span` works them out from the clock. In a week when the clocks change, pass the minutes that really elapse instead, and set `Week::end`.
- **All of a shift belongs to the week in which it starts.** Pass the nearest shifts of the weeks before and after too, or rest can't be checked against them.
- **The table of needs has to reach the end of the week, and of Sunday night's shifts,** which is why the example has eight days. Otherwise `Rota::new` fails with `NeedsEndBeforeWeek` or `NeedsEndEarly`. Shortages are shown for all of the table, even where it runs into next week.
- **Give each shift its planned role** if it has one. That helps decide which role is reported short, and so who can stand in.
- **Enter a split day as one shift with a long break,** during which the person needn't be free. Rest and double booking go by the whole shift, from its start to its end. So two shifts would need a full rest between them, and nobody can work another shift during a break.
- **Set `Week::now` once the week is under way,** or nothing counts as past. That very minute isn't past, and a shift that's under way can still get a break or end later. Coverage, shortages, timesheets, breaches and the shifts that still go too long take in the past as well. The rota has no clock, so make a new one with the new time before you ask it anything or take a kept answer.

Each person has *five rules*: availability, time off, rest, a weekly limit, and a longest stretch of work. A *stretch* only ends with `shortest_break` minutes off in a row, so shifts that meet run together, and so do breaks. If you leave `shortest_break` at zero, one minute off is enough.

## Who fills which role

Someone is *at work* when they're on shift and not on a break, which is what pay and breaches go by. They're *on duty* when they're at work and don't have that minute off, whichever week their shift belongs to. Someone who is only outside their availability is still on duty.

At each minute, coverage shares out the people on duty by these aims, in order:

1. Fill as many places as possible.
2. Have the most people in their own shift's planned role.
3. Fill the earliest role as far as possible, then the next, and so on.

A tie that's left may go either way, but the same week always gives the same answer. A role is *left shorter* if it then lacks more people than it did, at any minute.

There is one exception for time off. A break or a change is judged with *time off waived* for the shifts that it alters, so they count as worked. That's why a sick cook's substitute still has to keep the kitchen covered.

Where the plan doesn't settle a substitute's role, an earlier role that's already short gets them. That can leave the holder's place empty, and the substitute is then refused. It can happen if the shift has no planned role, if that role isn't needed for some or all of the shift, or if a colleague can fill it and so frees the substitute for another. A substitute who can't do the planned role can move a shortage too, since no colleague is taken off their own planned role just to keep a shortage where it was.

## Give people breaks

For one shift, ask for its `break_times` and pass one to `add_break`. A safe break may still leave too long a stretch, which its `longest_stretch` shows. **`add_break` names its shift by position alone,** so ask for break times again after removing or reordering shifts.

For the whole week, call `add_needed_breaks`. A shift *goes too long* if it's this week's, and is part of a stretch that's longer than its holder's longest, even if its breach shows another rule. Breaks are unpaid, so a shift that its first break time wouldn't put right gets none, and is listed in `still_too_long` for you to see to.

**That call doesn't look for the best fit for everyone, or for the fewest breaks,** and never goes back to an earlier shift. So one shift may take the only time that would have done for a later one, though other times would have suited both. And where two of someone's shifts run together, the first keeps its break even if the second's turns out to be enough for both.

## Fill a gap with extra work

Call `offers` with a role, a span, the shortest call-in and the longest shift, and pass one offer's `work` to `add_extra_work`. Work that `lengthens` a shift has it start sooner or end later, and the shift keeps its position, breaks and planned role. Any other work is a *call-in*: a new last shift with no breaks, which is planned for the role if the person has that skill. Work *mends* a minute if its role then has fewer people missing, which may be because a colleague moves over.

- **To cover a sick call,** give the person time off, and try `suggestions`. If there are none, ask for offers for the shortage that the time off leaves. Their shift is paid and in breach until you shorten it, or remove it from the week as `cover_a_sick_call` does in hosts/rust/src/main.rs.
- **Ask again after you take an offer.** Each is worked out as if it were the only one, so the others may then mend less, or be refused.
- **A call-in has to start this week,** so a gap next Monday morning can bring an offer from Sunday night. Ask next week's rota about that gap.

## How long the calls take

One rota is for one restaurant, of up to about 100 staff. These times are for 100 staff, 10 roles and 500 shifts.

| Call | An ordinary week | The slow cases |
|-|-|-|
| `coverage` | It takes about 25 ms. | |
| `suggestions` | They take about 0.1 s. | They take 1 to 4 s with large crews and no planned roles. |
| `add_needed_breaks` | It takes about 0.2 s if every shift needs a break. | It takes up to about 3 s when few or none can be spared. Hour-long breaks take about 5 s with tight cover, large crews and no planned roles. |
| `offers` | They take about 0.2 s for a gap of eight hours and a longest shift of twelve. | They take 0.4 s if most of the staff are in at once. A whole week that's short throughout takes about 2.5 s, or 10 s with no limit on the longest shift. |

Suggestions slow down steeply with more staff. They take from 2 to 12 s with 400, and from 20 s to two and a half minutes with 1,000, depending on the shift.

## What's proved

These rules hold for every week and any number of staff, in any call that returns. `stet prove` proves them. The claims are on the calls in rota.stet, with a few more in src/.

The proofs only know the week that you pass in. They know nothing of what you leave out, such as a neighboring week's shift, or next week's needs past the end of the table.

### Substitutes and swaps

- **A change is accepted just when it's workable.** It's between two people, and each gives up only a shift of their own, from this week, that has the start and end named and didn't start in the past. Each shift that moves keeps its new holder's five rules, and no role is left shorter with time off waived.
- **Suggestions are exactly the workable changes for the shift,** once each, cheapest first. At the same cost, substitutes come first in staff order, and then swaps in shift order.

### The week

- **`Rota::new` accepts exactly the weeks that make sense,** and no later call spoils that. Ids name something, the table of needs has every role and is long enough, breaks are inside their shifts and don't overlap, and nobody is double booked. The week may still be short of people, or break someone's rules.
- **Coverage shows everyone who is on duty, and nobody else,** for each minute of the table of needs. Nobody counts toward two roles at once, or toward one that they can't do. No role has more people than it needs, and the places that are left are shown as missing. No other way to share out the people meets the three aims better, which settles how many each role gets.
- **Shortages are exactly the gaps in that coverage,** in order of time and then of role. Each is listed once, for as long as the same number are missing. If there are none, the people on duty can fill every place all week.
- **Timesheets count each working minute of this week's shifts exactly once,** overnight or not. Each minute is paid at the ordinary rate, or past the threshold at the overtime rate. Each person's total is rounded once, with half a cent going up.
- **Breaches are exactly this week's shifts that break one of their holders' five rules.** Each names the first that it breaks, in the order given above. Availability and time off go by the minutes that someone is at work, and a shift is judged by each stretch that it's part of.

### Breaks

- **A break is accepted just when it's safe.** It's inside one of this week's shifts without touching either end, doesn't start in the past, overlaps none of that shift's breaks, and leaves no role shorter with time off waived.
- **Break times are exactly the safe breaks of your length that start on a quarter hour,** once each, with their true `longest_stretch`. The one that leaves the shortest such stretch comes first. A tie goes by the second longest stretch, then the third and so on, with a missing one as zero, and last by the earlier time.
- **`add_needed_breaks` takes the shifts in order, and tries the first break time that each has with the earlier shifts' breaks in.** A shift gets that break just when it then goes too long, and the break puts it right. No shift that gets one goes too long after the call.
- **Its answer lists exactly the breaks that were added, and exactly the shifts that still go too long,** once each and in shift order.

### Extra work

- **Extra work is accepted just when all of these hold:**
  - Its person and its role exist.
  - Any shift that it lengthens is theirs and this week's, and the work meets its start or its end.
  - The time that it adds doesn't start in the past.
  - The whole shift then starts this week, ends within the table of needs, double books nobody and keeps its holder's five rules.
  - It mends a minute.
- **Extra work puts no other shift in breach.**
- **Offers are exactly the best early start and late finish for each shift, and the best call-in for each person.** Each is chosen from all the work that would be accepted, keeps to your lengths, has its new starts and ends on quarter hours, and mends a minute of your span. The best mends the most minutes of your span, which is its `mended_minutes`, and then adds the fewest. A tie goes to the fewest minutes at which nobody is needed, and then to the earliest start.
- **Offers that mend more come first, and then the cheaper.** At a tie, lengthened shifts go in shift order, with coming early before staying on, and then call-ins in staff order.

### Every call

- **No call leaves a role shorter in the coverage that you're shown,** in which nobody's time off is waived.
- **No change or extra work gives anyone a minute of work for which they aren't free.**
- **Once a week says what time it is, no call alters who is at work before then,** or the time itself.
- **`added_cents` is what a suggestion or an offer adds to the total of this week's timesheets.**
- **A change, a break or extra work alters nothing else,** and nor does `add_needed_breaks`.
- **A refused change, break or piece of extra work alters nothing, and the reason given is true.** So is the reason for a refused week.
- **`suggestions` and `break_times` only refuse a shift that isn't this week's.** `offers` only refuses an unknown role, or a shortest call-in that's above the longest shift. That's once the arguments are in range: a break of zero minutes, or a span that doesn't end after it starts, is turned away before the call begins.

## What's only tested

`stet test --scripts` runs the tests, and those of the Rust caller, which include the example and the output above. No proof covers the following.

- **Each call returns,** without a panic or an endless loop. Arguments' ranges are checked as they come in, and some indexes and sums are checked at run time. The calls are compared with a slow model on small random weeks, and run from Rust with 100 staff. Coverage is also checked by another method on crews of up to 300.
- A change or a break never puts a shift that didn't move in breach.
- `add_needed_breaks` refuses zero minutes, and then alters nothing.
- `coverage` gives a quarter hour as one piece if no shift or break starts or ends inside it, nor the time off of anyone who is at work.
- A refusal that has several true reasons gives the one that NOTES.md says. That's tested on a few examples, as is the wording of some refusals.
- The Rust caller works, and values pass to and from it unchanged.

The times given above are only measured.
