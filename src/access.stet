// Who may see what. A business's rows are private, and queries and mutations get them from here.
import server/backend { Staff }
import server/private_rows { Private }

// The brand sees the whole chain. Only a request from its staff has a `Staff` to pass.
pub fn for_brand<T: Copy>(_: Staff, stored: Private<T>) -> T {
  stored.read(private_rows.read_as(stored.owner)) else never
}
