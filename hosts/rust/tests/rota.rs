use bistro::*;
use stet_rota::*;

fn sample_rota() -> Rota {
    Rota::new(&sample_week()).unwrap()
}

fn ana_wants_friday_off() -> Rota {
    let mut week = sample_week();
    week.staff[ANA].time_off.push(hours(FRI, 17, 2));
    Rota::new(&week).unwrap()
}

#[test]
fn a_shortage_runs_over_midnight_into_next_week() {
    let shown: Vec<_> = sample_rota().shortages().unwrap().iter().map(show_shortage).collect();
    assert_eq!(shown, ["1 bartender, Sun 23:00 to Mon 01:00"]);
}

#[test]
fn coverage_says_who_fills_each_role() {
    let covers = sample_rota().coverage().unwrap();
    let cover = covers.iter().find(|cover| cover.span.start == hours(SAT, 20, 21).start).unwrap();
    let posts: Vec<_> = cover.posts.iter().map(|post| (post.person, post.role)).collect();
    assert_eq!(posts, [(BEN, Some(COOK)), (DEV, Some(SERVER)), (CLEO, Some(BAR)), (ANA, None)]);
    assert_eq!(cover.missing, [0, 0, 0]);
}

#[test]
fn a_double_booking_is_a_failure_that_names_both_shifts() {
    let mut week = sample_week();
    week.shifts[2].person = ANA;
    assert!(matches!(
        Rota::new(&week),
        Err(stet::Error::Failed(Problem::DoubleBooked { first: 0, second: 2 }))
    ));
}

#[test]
fn a_table_of_needs_that_stops_early_is_a_failure_that_says_so() {
    let mut week = sample_week();
    week.shifts.truncate(3);
    week.needed.truncate(6 * 96);
    let Err(error) = Rota::new(&week) else { panic!("accepted six days of needs") };
    assert!(matches!(error, stet::Error::Failed(Problem::NeedsEndBeforeWeek)));
    assert_eq!(error.to_string(), "the table of needs ends before the week does");
}

#[test]
fn a_backward_span_or_a_timestamp_is_rejected() {
    for (start, end) in [(22 * 60, 2 * 60), (0, 0), (1_800_000_000, 1_800_003_600)] {
        let mut week = sample_week();
        week.shifts[0].span = Span { start, end };
        let Err(stet::Error::Call(error)) = Rota::new(&week) else { panic!("accepted {start}") };
        assert_eq!(error.kind, stet::ErrorKind::InvalidArgument);
    }
}

#[test]
fn two_overnight_shifts_are_paid_once_each() {
    let sheet = sample_rota().timesheets().unwrap()[CLEO];
    assert_eq!((sheet.minutes, sheet.cents), (12 * 60, 12 * 1800));
}

#[test]
fn two_breaks_that_need_the_same_spare_person_are_not_both_accepted() {
    let mut rota = sample_rota();
    let (bens, devs) = (3, 4);
    let pause = rota.break_times(bens, 30).unwrap()[0].span;
    assert_eq!(show_span(&pause), "Sat 19:45 to Sat 20:15");
    assert_eq!(rota.break_times(devs, 30).unwrap()[0].span, pause);

    rota.add_break(bens, &pause).unwrap();
    assert!(matches!(
        rota.add_break(devs, &pause),
        Err(stet::Error::Failed(BreakRefusal::NewShortage(_)))
    ));
    assert_eq!(rota.shortages().unwrap(), sample_rota().shortages().unwrap());
}

#[test]
fn breaks_of_no_minutes_are_refused_as_break_times_are_and_alter_nothing() {
    let mut rota = Rota::new(&tiring_week()).unwrap();
    let error = rota.add_needed_breaks(0).unwrap_err();
    assert_eq!(error.kind, stet::ErrorKind::InvalidArgument);
    assert!(error.to_string().contains("a break has to last at least a minute"));
    assert_eq!(rota.to_week().unwrap(), tiring_week());
}

#[test]
fn when_two_managers_put_in_the_breaks_at_once_each_shift_gets_one() {
    let rota = std::sync::Mutex::new(Rota::new(&tiring_week()).unwrap());
    let reports = std::thread::scope(|scope| {
        let calls = [(); 2].map(|_| scope.spawn(|| rota.lock().unwrap().add_needed_breaks(30)));
        calls.map(|call| call.join().unwrap().unwrap())
    });
    let added = reports.iter().flat_map(|report| &report.added).map(|added| added.shift);
    assert_eq!(added.collect::<Vec<_>>(), [0, 1]);
    assert!(reports.iter().all(|report| report.still_too_long == [2]));
}

#[test]
fn a_night_off_shows_which_shift_has_to_move() {
    assert_eq!(sample_rota().breaches().unwrap(), []);
    assert_eq!(
        ana_wants_friday_off().breaches().unwrap(),
        [Breach { shift: 0, reason: Reason::TimeOff }]
    );
}

#[test]
fn every_suggestion_frees_the_night_at_the_cost_that_it_gives() {
    let wages =
        |rota: &Rota| rota.timesheets().unwrap().iter().map(|sheet| sheet.cents).sum::<i64>();
    let before = ana_wants_friday_off();
    let suggestions = before.suggestions(0).unwrap();
    let costs: Vec<_> = suggestions.iter().map(|suggestion| suggestion.added_cents).collect();
    assert_eq!(costs, [-600, 100, 1200, 3000]);
    let shown: Vec<_> = before.shortages().unwrap().iter().map(show_shortage).collect();
    assert_eq!(shown, ["1 server, Fri 17:00 to Fri 23:00", "1 bartender, Sun 23:00 to Mon 01:00"]);

    for suggestion in suggestions {
        let mut after = ana_wants_friday_off();
        after.apply(&suggestion.change).unwrap();
        assert_eq!(after.breaches().unwrap(), []);
        assert_eq!(after.shortages().unwrap(), sample_rota().shortages().unwrap());
        assert_eq!(wages(&after) - wages(&before), suggestion.added_cents);
    }
}

#[test]
fn a_kept_suggestion_is_a_failure_once_its_shift_has_started_or_has_other_hours() {
    let kept = ana_wants_friday_off().suggestions(0).unwrap()[0].change.clone();
    let week = ana_wants_friday_off().to_week().unwrap();
    let refusal = |week: &Week| Rota::new(week).unwrap().apply(&kept).unwrap_err().to_string();

    let under_way = Week { now: Some(kept.shift.span.start + 1), ..week.clone() };
    assert_eq!(refusal(&under_way), "shift 0 has already started");

    let mut longer = week;
    longer.shifts[0].span.end += 1;
    assert_eq!(refusal(&longer), "shift 0 starts or ends at another time than the change says");
}

#[test]
fn when_everyone_says_yes_at_once_only_one_gets_the_shift() {
    let rota = ana_wants_friday_off();
    let suggestions = rota.suggestions(0).unwrap();
    let rota = std::sync::Mutex::new(rota);
    let accepted: Vec<_> = std::thread::scope(|scope| {
        let replies: Vec<_> = suggestions
            .iter()
            .map(|Suggestion { change, .. }| {
                scope.spawn(|| rota.lock().unwrap().apply(change).map(|_| change.to))
            })
            .collect();
        replies.into_iter().filter_map(|reply| reply.join().unwrap().ok()).collect()
    });
    assert_eq!(accepted, [rota.lock().unwrap().to_week().unwrap().shifts[0].person]);
}

#[test]
fn each_kind_of_extra_work_is_offered_and_fills_the_gap() {
    let mut week = kitchen_week();
    week.shifts[0].span = hours(MON, 15, 18);
    week.shifts.push(Shift::with_defaults(BEN, hours(MON, 20, 23)));
    let offers = Rota::new(&week).unwrap().offers(&request(COOK, hours(MON, 18, 20))).unwrap();
    let shown: Vec<_> = offers.iter().map(|offer| show_offer(&week, offer)).collect();
    assert_eq!(
        shown,
        [
            "+$30.00 Ana stays on until Mon 20:00, mending 120 minutes",
            "+$32.00 Ben comes early, at Mon 18:00, mending 120 minutes",
            "+$60.00 Cleo is called in, Mon 17:00 to Mon 20:00, mending 120 minutes",
        ]
    );

    for offer in &offers {
        let mut rota = Rota::new(&week).unwrap();
        rota.add_extra_work(&offer.work).unwrap();
        assert_eq!(rota.shortages().unwrap(), []);
    }
}

#[test]
fn when_two_people_answer_a_call_at_once_only_one_is_paid() {
    let mut week = kitchen_week();
    week.shifts.clear();
    let rota = Rota::new(&week).unwrap();
    let offers = rota.offers(&request(COOK, hours(MON, 15, 21))).unwrap();
    let rota = std::sync::Mutex::new(rota);
    let refusals: Vec<_> = std::thread::scope(|scope| {
        let replies: Vec<_> = offers[..2]
            .iter()
            .map(|offer| scope.spawn(|| rota.lock().unwrap().add_extra_work(&offer.work)))
            .collect();
        replies.into_iter().filter_map(|reply| reply.join().unwrap().err()).collect()
    });
    assert!(matches!(refusals[..], [stet::Error::Failed(ExtraWorkRefusal::MendsNothing)]));
    assert_eq!(rota.lock().unwrap().to_week().unwrap().shifts.len(), 1);
}

#[test]
fn a_request_for_an_unknown_role_is_a_failure_that_says_so() {
    let error = sample_rota().offers(&request(ROLES.len(), hours(SUN, 23, 1))).unwrap_err();
    assert!(matches!(error, stet::Error::Failed(OfferRefusal::UnknownRole)));
    assert_eq!(error.to_string(), "the request is for a role that doesn't exist");
}

#[test]
fn the_demo_prints_what_the_readme_shows() {
    let output = std::process::Command::new(env!("CARGO_BIN_EXE_bistro")).output().unwrap();
    let printed = String::from_utf8(output.stdout).unwrap();
    assert!(output.status.success());
    assert!(include_str!("../../../README.md").contains(&format!("```text\n{printed}```")));
}
