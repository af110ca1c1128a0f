// The smells of the street. Violet steams from the grate, and the others are its rivals.

pub table Scent | label: Str {
  violet        | "Violet"
  honeysuckle   | "Honeysuckle"
  jasmine       | "Jasmine"
}
