// One country that the carrier's customers visit.
import ./name { Name }

pub type Country { pub name: Name }

pub fn Country.new(name: Name) -> Country { Country { name } }
