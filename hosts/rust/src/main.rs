//! Takes a manager through one week at a bistro, and then a sick call and a week's breaks.

use bistro::*;
use stet_rota::Rota;

fn main() -> Result<(), Box<dyn std::error::Error>> {
    let mut rota = Rota::new(&sample_week())?;

    println!("Short this week:");
    for shortage in rota.shortages()? {
        println!("  {}", show_shortage(&shortage));
    }

    // Ben is the only planned cook, but Dev can step in while Ana is there to serve.
    let bens_saturday = 3;
    let times = rota.break_times(bens_saturday, 30)?;
    println!("The best of Ben's {} safe break times:", times.len());
    for time in times.iter().take(3) {
        println!("  {}", show_span(&time.span));
    }
    if let Some(best) = times.first() {
        rota.add_break(bens_saturday, &best.span)?;
    }

    let mut week = rota.to_week()?;
    week.staff[ANA].time_off.push(hours(FRI, 17, 2));
    rota = Rota::new(&week)?;
    while let Some(breach) = rota.breaches()?.first() {
        let week = rota.to_week()?;
        let shift = &week.shifts[breach.shift];
        println!("{} can't work {}:", NAMES[shift.person], show_span(&shift.span));
        let suggestions = rota.suggestions(breach.shift)?;
        for suggestion in &suggestions {
            println!("  {}", show_suggestion(suggestion));
        }
        rota.apply(&suggestions.first().ok_or("nobody can take that shift")?.change)?;
    }

    cover_a_sick_call()?;
    put_in_the_breaks()
}

fn cover_a_sick_call() -> Result<(), Box<dyn std::error::Error>> {
    let (mut week, anas_shift) = (kitchen_week(), 0);
    week.staff[ANA].time_off.push(hours(MON, 0, 0));
    let suggestions = Rota::new(&week)?.suggestions(anas_shift)?;

    // Her shift is no cover, but it's paid and in breach until it's taken out of the week.
    let gap = week.shifts.remove(anas_shift).span;
    let mut rota = Rota::new(&week)?;
    println!("Another week, Ana is sick for {}.", show_span(&gap));
    println!("Her shift has {} suggestions.", suggestions.len());
    loop {
        let offers = rota.offers(&request(COOK, gap))?;
        let Some(best) = offers.first() else { break };
        let week = rota.to_week()?;
        println!("Extra work, of which we take the first:");
        for offer in &offers {
            println!("  {}", show_offer(&week, offer));
        }
        rota.add_extra_work(&best.work)?;
    }

    let (shortages, breaches) = (rota.shortages()?.len(), rota.breaches()?.len());
    println!("That leaves {shortages} shortages and {breaches} breaches.");
    Ok(())
}

fn put_in_the_breaks() -> Result<(), Box<dyn std::error::Error>> {
    let week = tiring_week();
    let mut rota = Rota::new(&week)?;
    let report = rota.add_needed_breaks(30)?;

    println!("A third week's breaks, in one go:");
    for added in &report.added {
        println!("  {} gets {}", NAMES[week.shifts[added.shift].person], show_span(&added.span));
    }
    println!("Still going too long:");
    for &id in &report.still_too_long {
        let shift = &week.shifts[id];
        println!("  {}'s {}", NAMES[shift.person], show_span(&shift.span));
    }
    Ok(())
}
