//! Takes a manager through one week at a bistro.

use bistro::*;
use stet_rota::Rota;

fn main() -> Result<(), Box<dyn std::error::Error>> {
    let rota = Rota::new(&sample_week())?;

    println!("Short this week:");
    for shortage in rota.shortages()? {
        println!("  {}", show_shortage(&shortage));
    }

    Ok(())
}
