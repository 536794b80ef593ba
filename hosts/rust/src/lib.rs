//! A small scheduling program's side of the work: its week, its names and its wording.

use stet_rota::*;

#[cfg(doctest)]
#[doc = include_str!("../../../README.md")]
struct ReadmeExample;

pub const ROLES: [&str; 3] = ["cook", "server", "bartender"];
pub const COOK: usize = 0;
pub const SERVER: usize = 1;
pub const BAR: usize = 2;

pub const NAMES: [&str; 6] = ["Ana", "Ben", "Cleo", "Dev", "Eli", "Fay"];
pub const ANA: usize = 0;
pub const BEN: usize = 1;
pub const CLEO: usize = 2;
pub const DEV: usize = 3;
pub const ELI: usize = 4;
pub const FAY: usize = 5;

const DAYS: [&str; 7] = ["Mon", "Tue", "Wed", "Thu", "Fri", "Sat", "Sun"];
pub const MON: i64 = 0;
pub const FRI: i64 = 4;
pub const SAT: i64 = 5;
pub const SUN: i64 = 6;

/// From one hour on the clock to another, which may be after midnight.
pub fn hours(day: i64, from: u8, to: u8) -> Span {
    let at = |hour| TimeOfDay { hour, minute: 0 };
    clock_span(day, &at(from), &at(to)).expect("a day of the week, and hours below 24")
}

/// Someone on the bistro's usual contract, who can work any afternoon or night.
pub fn person(skills: &[usize], hourly_cents: u32) -> Person {
    let overtime = Overtime { after_minutes: 40 * 60, hourly_cents: hourly_cents * 3 / 2 };
    Person {
        skills: skills.to_vec(),
        wage: Wage { hourly_cents, overtime: Some(overtime) },
        rest: RestRules {
            between_shifts: 11 * 60,
            longest_stretch: Some(7 * 60),
            shortest_break: 20,
        },
        weekly_limit: 48 * 60,
        available: (0..7).map(|day| hours(day, 12, 2)).collect(),
        time_off: vec![],
    }
}

/// Eight days in which each role needs one more person for each of its spans.
fn table_of_needs(needs: &[(usize, Span)]) -> Vec<Vec<usize>> {
    let mut needed = vec![vec![0; ROLES.len()]; 8 * 96];
    for (role, span) in needs {
        for quarter in span.start / 15..span.end / 15 {
            needed[quarter as usize][*role] += 1;
        }
    }
    needed
}

fn shift(person: usize, role: usize, span: Span) -> Shift {
    Shift { person, span, role: Some(role), breaks: vec![] }
}

/// A bistro that opens on three nights, the last of which runs into next week.
pub fn sample_week() -> Week {
    let needs = [FRI, SAT, SUN].map(|day| {
        [(COOK, hours(day, 17, 23)), (SERVER, hours(day, 17, 23)), (BAR, hours(day, 19, 1))]
    });
    let needed = table_of_needs(&needs.concat());

    let staff = vec![
        person(&[SERVER], 1500),
        person(&[COOK], 2200),
        person(&[SERVER, BAR], 1800),
        person(&[COOK, SERVER], 2000),
        person(&[SERVER], 1400),
        person(&[SERVER, BAR], 1700),
    ];

    let shifts = vec![
        shift(ANA, SERVER, hours(FRI, 17, 23)),
        shift(BEN, COOK, hours(FRI, 17, 23)),
        shift(CLEO, BAR, hours(FRI, 19, 1)),
        shift(BEN, COOK, hours(SAT, 17, 23)),
        shift(DEV, SERVER, hours(SAT, 17, 23)),
        shift(CLEO, BAR, hours(SAT, 19, 1)),
        shift(ANA, SERVER, hours(SAT, 19, 21)),
        shift(BEN, COOK, hours(SUN, 17, 23)),
        shift(ELI, SERVER, hours(SUN, 16, 23)),
        shift(FAY, BAR, hours(SUN, 19, 23)),
    ];

    Week::with_defaults(ROLES.len(), needed, staff, shifts)
}

/// A week with three cooks and one long shift, which only Ana may work without a break.
pub fn kitchen_week() -> Week {
    let evening = hours(MON, 15, 23);
    let needed = table_of_needs(&[(COOK, evening)]);

    let cook = |hourly_cents, longest_stretch| Person {
        skills: vec![COOK],
        wage: Wage::with_defaults(hourly_cents),
        rest: RestRules { longest_stretch, ..RestRules::with_defaults(11 * 60) },
        weekly_limit: 48 * 60,
        available: vec![Span { start: 0, end: 8 * 1440 }],
        time_off: vec![],
    };

    let staff = vec![cook(1500, None), cook(1600, Some(6 * 60)), cook(2000, Some(6 * 60))];
    let shifts = vec![shift(ANA, COOK, evening)];
    Week::with_defaults(ROLES.len(), needed, staff, shifts)
}

/// The same cooks, on shifts that go too long. Ben and Cleo cover for each other on Monday, but
/// Ben is alone on Friday.
pub fn tiring_week() -> Week {
    let (monday, friday) = (hours(MON, 15, 23), hours(FRI, 15, 23));
    let needed = table_of_needs(&[(COOK, monday), (COOK, friday)]);
    let shifts = vec![
        shift(BEN, COOK, hours(MON, 13, 21)),
        shift(CLEO, COOK, monday),
        shift(BEN, COOK, friday),
    ];

    Week { needed, shifts, ..kitchen_week() }
}

/// The bistro calls nobody in for under three hours, and has no shift of over twelve.
pub fn request(role: usize, span: Span) -> OfferRequest {
    OfferRequest { role, span, shortest_call_in: 3 * 60, longest_shift: 12 * 60 }
}

pub fn show_time(minute: i64) -> String {
    let day = DAYS[minute.div_euclid(1440).rem_euclid(7) as usize];
    let of_day = minute.rem_euclid(1440);
    format!("{day} {:02}:{:02}", of_day / 60, of_day % 60)
}

pub fn show_span(span: &Span) -> String {
    format!("{} to {}", show_time(span.start), show_time(span.end))
}

pub fn show_shortage(shortage: &Shortage) -> String {
    let Shortage { role, span, missing } = shortage;
    format!("{missing} {}, {}", ROLES[*role], show_span(span))
}

pub fn show_suggestion(suggestion: &Suggestion) -> String {
    let sign = if suggestion.added_cents < 0 { '-' } else { '+' };
    let cents = suggestion.added_cents.abs();
    let name = NAMES[suggestion.change.to];
    let what = match suggestion.change.in_return {
        None => format!("{name} takes it"),
        Some(shift) => format!("swap for {name}'s {}", show_span(&shift.span)),
    };
    format!("{sign}${}.{:02} {what}", cents / 100, cents % 100)
}

pub fn show_offer(week: &Week, offer: &Offer) -> String {
    let Offer { work, mended_minutes, added_cents: cents } = offer;
    let what = match work.lengthens {
        None => format!("is called in, {}", show_span(&work.span)),
        Some(shift) if work.span.end == week.shifts[shift].span.start => {
            format!("comes early, at {}", show_time(work.span.start))
        }
        Some(_) => format!("stays on until {}", show_time(work.span.end)),
    };
    let name = NAMES[work.person];
    format!("+${}.{:02} {name} {what}, mending {mended_minutes} minutes", cents / 100, cents % 100)
}
