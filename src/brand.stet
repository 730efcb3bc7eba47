// The brand's name, which tells suppliers who is asking.
import calls { Edit }
import server/backend { Staff }
import ../share/names { BusinessName }
import ./field_checks
import ./state { State }

export query name(_: Staff, db: State) -> BusinessName? { db.brand_name }

export mutation rename(_: Staff, edit db: State, name: Edit<BusinessName?>) -> BusinessName? {
  typed = name.over(db.brand_name) else fail calls.invalid("Enter the brand's name.")
  field_checks.check_visible(typed, field: "name")
  db.brand_name = typed
  db.brand_name
}
