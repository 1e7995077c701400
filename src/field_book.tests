import error

// The field that's blamed for a loop through these stops, of which "-" is a turning point.
fn blamed(route: Str) -> Text? {
  stops = route.words().list()
  setups = stops[1..].map(stop => {
    Setup { backsight: 0, foresight: 0, distance: 10, to: if stop == "-" { none } else { stop } }
  })

  book = FieldBook { surveyed_at: Moment.epoch(), loops: [Loop { start: stops[0], setups }] }
  book.check_routes(name => name != "Z") catch e { return error.field_of(e) }
  none
}

test blamed {
  "A P - - Q A" => none
  "Z P Z"       => "loops[0].start"
  "A Z A"       => "loops[0].setups[0].to"
  "A P Q"       => "loops[0].setups[1].to"
  "A P -"       => "loops[0].setups[1].to"
  "A P Q P A"   => "loops[0].setups[2].to"
  "A P A Q A"   => "loops[0].setups[3].to"
  "A - A"       => "loops[0]"
}
