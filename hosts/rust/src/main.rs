//! Takes a manager through one week at a bistro.

use bistro::*;
use stet_rota::Rota;

fn main() -> Result<(), Box<dyn std::error::Error>> {
    let mut rota = Rota::new(&sample_week())?;

    println!("Short this week:");
    for shortage in rota.shortages()? {
        println!("  {}", show_shortage(&shortage));
    }

    // Ben is the only planned cook, but Dev can step in while Ana is there to serve.
    let bens_saturday = 3;
    let times = rota.break_times(bens_saturday, 30)?;
    println!("The best of Ben's {} safe break times:", times.len());
    for time in times.iter().take(3) {
        println!("  {}", show_span(&time.span));
    }
    if let Some(best) = times.first() {
        rota.add_break(bens_saturday, &best.span)?;
    }

    let mut week = rota.to_week()?;
    week.staff[ANA].time_off.push(hours(FRI, 17, 2));
    rota = Rota::new(&week)?;
    while let Some(breach) = rota.breaches()?.first() {
        let week = rota.to_week()?;
        let shift = &week.shifts[breach.shift];
        println!("{} can't work {}:", NAMES[shift.person], show_span(&shift.span));
        let suggestions = rota.suggestions(breach.shift)?;
        for suggestion in &suggestions {
            println!("  {}", show_suggestion(&week, suggestion));
        }
        rota.apply(&suggestions.first().ok_or("nobody can take that shift")?.change)?;
    }

    Ok(())
}
