// Everything that the manager has entered for one year, and the ways in which it can change.
import ./country { Country }
import ./name { Name, NameError }

// The countries are frozen so that copies of a plan share those that haven't changed.
pub type Plan { pub readonly countries: List<Frozen<Country>> = [] }

pub fn Plan.new() -> Plan { Plan {} }

pub fn Plan.add_country(edit self, name: Name) {
  if @countries.any(country => country.name.matches(name)) { fail NameError.taken }
  @countries.push(Frozen.of(Country { name }))
}
