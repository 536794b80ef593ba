//! Runs each call on large weeks. With `--nocapture` it prints how long each took.

use bistro::{person, request};
use stet_rota::*;

const ROLE_COUNT: usize = 10;

/// A place that never closes. Everyone has three skills and five shifts, which start at odd minutes.
fn busy_week(staff_size: usize, days_of_needs: usize) -> Week {
    let (mut staff, mut shifts) = (vec![], vec![]);
    for id in 0..staff_size {
        let skills = [id, id + 1, id + 4].map(|role| role % ROLE_COUNT);
        let available = vec![Span { start: 0, end: 8 * 1440 }];
        staff.push(Person { available, ..person(&skills, 1400 + id as u32) });
        for day in id..id + 5 {
            let start = (day % 7 * 1440 + id * 437 % 1440) as i64;
            shifts.push(Shift {
                person: id,
                span: Span { start, end: start + 480 },
                role: Some(skills[0]),
                breaks: vec![Span { start: start + 230, end: start + 260 }],
            });
        }
    }

    let needed = vec![vec![staff_size / 50; ROLE_COUNT]; days_of_needs * 96];
    Week::with_defaults(ROLE_COUNT, needed, staff, shifts)
}

fn timed<T>(name: &str, call: impl FnOnce() -> T) -> T {
    let start = std::time::Instant::now();
    let result = call();
    println!("{name}: {:?}", start.elapsed());
    result
}

fn run_every_call(week: &Week) {
    let mut rota = timed("new", || Rota::new(week).unwrap());
    let covers = timed("coverage", || rota.coverage().unwrap());
    let sheets = timed("timesheets", || rota.timesheets().unwrap());
    assert!(sheets.iter().all(|sheet| sheet.minutes == 5 * 450));
    let on_duty = |cover: &Cover| (cover.span.end - cover.span.start) as usize * cover.posts.len();
    assert_eq!(covers.iter().map(on_duty).sum::<usize>(), week.staff.len() * 5 * 450);

    assert_eq!(timed("breaches", || rota.breaches().unwrap()), []);
    let lacking = |shortages: Vec<Shortage>| -> i64 {
        shortages.iter().map(|each| each.missing * (each.span.end - each.span.start)).sum()
    };
    let before = lacking(timed("shortages", || rota.shortages().unwrap()));
    let suggestions = timed("suggestions", || rota.suggestions(0).unwrap());
    timed("apply", || rota.apply(&suggestions[0].change).unwrap());

    // No shift carries over from the week before, so Monday's first has no safe break until 05:15.
    let (monday, wednesday) = (0, 2);
    let starts: Vec<_> =
        rota.break_times(monday, 15).unwrap().iter().map(|time| time.span.start).collect();
    assert_eq!(starts, [315, 360, 375, 390, 405, 420, 435, 450]);
    let times = timed("break_times", || rota.break_times(wednesday, 15).unwrap());
    timed("add_break", || rota.add_break(wednesday, &times[0].span).unwrap());
    assert!(lacking(rota.shortages().unwrap()) <= before);
}

#[test]
fn a_hundred_staff() {
    run_every_call(&busy_week(100, 8));
}

#[test]
fn the_longest_table_of_needs() {
    run_every_call(&busy_week(100, 366));
}

/// Makes the last role short all week, and takes the first offer for eight hours of Wednesday.
fn fill_a_gap(name: &str, mut week: Week) {
    let (role, span) = (ROLE_COUNT - 1, bistro::hours(2, 12, 20));
    for row in &mut week.needed {
        row[role] = week.staff.len();
    }

    let mut rota = Rota::new(&week).unwrap();
    let totals = |rota: &Rota| -> (i64, i64) {
        let inside = |gap: Span| (gap.end.min(span.end) - gap.start.max(span.start)).max(0);
        let shortages = rota.shortages().unwrap().into_iter().filter(|each| each.role == role);
        let wages = rota.timesheets().unwrap().iter().map(|sheet| sheet.cents).sum();
        (shortages.map(|each| each.missing * inside(each.span)).sum(), wages)
    };
    let (lacking, wages) = totals(&rota);
    let offers = timed(name, || rota.offers(&request(role, span)).unwrap());
    timed("add_extra_work", || rota.add_extra_work(&offers[0].work).unwrap());
    assert_eq!(totals(&rota), (lacking - offers[0].mended_minutes, wages + offers[0].added_cents));
    assert_eq!(rota.breaches().unwrap(), []);
}

#[test]
fn offers_for_a_hundred_staff() {
    fill_a_gap("offers", busy_week(100, 8));
}

/// Sharing out the roles is slowest when most of the staff are in at once, with no planned roles.
fn everyone_works_days() -> Week {
    let mut week = busy_week(100, 8);
    week.needed.fill(vec![5; ROLE_COUNT]);
    for shift in &mut week.shifts {
        let start = shift.span.start / 1440 * 1440 + 600 + shift.span.start % 240;
        shift.span = Span { start, end: start + 480 };
        shift.breaks = vec![Span { start: start + 230, end: start + 260 }];
        shift.role = None;
    }
    week
}

#[test]
fn offers_when_everyone_works_days() {
    fill_a_gap("offers, with large crews", everyone_works_days());
}

/// Takes out the week's breaks, so that all 500 shifts need one. Returns how many then get one.
fn put_in_breaks(name: &str, mut week: Week) -> usize {
    for shift in &mut week.shifts {
        shift.breaks.clear();
    }

    let mut rota = Rota::new(&week).unwrap();
    let shortages = rota.shortages().unwrap();
    assert_eq!(rota.breaches().unwrap().len(), 500);
    let report = timed(name, || rota.add_needed_breaks(30).unwrap());
    for added in &report.added {
        week.shifts[added.shift].breaks.push(added.span);
    }
    assert_eq!(rota.to_week().unwrap(), week);
    assert_eq!(rota.shortages().unwrap(), shortages);
    let in_breach: Vec<_> = rota.breaches().unwrap().iter().map(|breach| breach.shift).collect();
    assert_eq!(report.still_too_long, in_breach);
    assert_eq!(report.added.len() + in_breach.len(), 500);
    report.added.len()
}

#[test]
fn breaks_for_a_hundred_staff() {
    assert_eq!(put_in_breaks("breaks", busy_week(100, 8)), 499);
}

#[test]
fn breaks_with_the_longest_table_of_needs() {
    assert_eq!(put_in_breaks("breaks, with a year's table", busy_week(100, 366)), 499);
}

#[test]
fn breaks_when_everyone_works_days() {
    assert_eq!(put_in_breaks("breaks, with large crews", everyone_works_days()), 500);
}

/// Each quarter hour needs all who work the whole of it.
fn nobody_to_spare() -> Week {
    let mut week = everyone_works_days();
    for (quarter, row) in week.needed.iter_mut().enumerate() {
        let start = quarter as i64 * 15;
        row.fill(0);
        for Shift { person, span, .. } in &week.shifts {
            row[person % ROLE_COUNT] += usize::from(span.start <= start && start + 15 <= span.end);
        }
    }
    week
}

#[test]
fn breaks_when_nobody_can_be_spared() {
    assert_eq!(put_in_breaks("breaks, with nobody to spare", nobody_to_spare()), 0);
}

/// The first shifts use up the cover, so the later ones test many times.
#[test]
fn breaks_when_one_person_can_be_spared() {
    let mut week = nobody_to_spare();
    for row in &mut week.needed {
        row[0] = row[0].saturating_sub(1);
    }
    assert_eq!(put_in_breaks("breaks, with one to spare", week), 133);
}

#[test]
fn the_largest_numbers_do_not_overflow() {
    let year = Span { start: 0, end: 366 * 1440 };
    let tireless = |hourly_cents| Person {
        skills: vec![0],
        wage: Wage::with_defaults(hourly_cents),
        rest: RestRules::with_defaults(u32::MAX),
        weekly_limit: u32::MAX,
        available: vec![year],
        time_off: vec![],
    };
    let needed = vec![vec![1 << 56]; 366 * 96];
    let staff = vec![tireless(0), tireless(u32::MAX)];
    let rota =
        Rota::new(&Week::with_defaults(1, needed, staff, vec![Shift::with_defaults(0, year)]))
            .unwrap();
    assert_eq!(
        rota.shortages().unwrap(),
        [Shortage { role: 0, span: year, missing: (1 << 56) - 1 }]
    );
    assert_eq!(rota.suggestions(0).unwrap()[0].added_cents, 366 * 24 * i64::from(u32::MAX));
    assert_eq!(rota.break_times(0, 365 * 1440).unwrap(), []);

    let work = ExtraWork::with_defaults(1, 0, year);
    assert_eq!(
        rota.offers(&OfferRequest { longest_shift: u32::MAX, ..request(0, year) }).unwrap(),
        [Offer { work, mended_minutes: year.end, added_cents: 366 * 24 * i64::from(u32::MAX) }]
    );
}
