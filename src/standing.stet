// Where a site stands: all that its figures depend on, apart from the readings.
import ./checks { Checks }
import ./datum { Heights }
import ./field_book { FieldBook }
import ./state { Site, State }

pub data Standing { id: Text, site: Site, references: Heights = Map() }

pub fn Standing.new(state: State, id: Str) -> Standing {
  var standing = Standing { id, site: state.site(id) }
  for ((_, name), point) in state.points.all().under(id).to_list() {
    if point is :reference(height) { standing.references[name] = height }
  }

  standing
}

pub fn Standing.check(self, book: FieldBook) -> Checks { Checks(book.loops, @site, @references) }
