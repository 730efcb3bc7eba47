// The brand's name, which tells suppliers who is asking.
import calls { Edit }
import server/backend { Staff }
import ../share/names { BusinessName }
import ./state { State }

export query name(_: Staff, db: State) -> BusinessName? { db.brand_name }

export mutation rename(_: Staff, edit db: State, name: Edit<BusinessName?>) -> BusinessName? {
  db.brand_name = name.over(db.brand_name) else fail calls.invalid("Enter the brand's name.")
  db.brand_name
}
