// Which part of the chain the map draws.
import ../../share/chain { Chain }
import ./closure { Closure, kept_id }
import ./wording { by_name }

pub type Focus = whole | affected | stopped | upstream_of(position: Int)

// What stands for it in a link, and in the menu.
pub fn Focus.in_link(self, chain: Chain) -> Text {
  match self {
    :whole => "all"
    :affected => "affected"
    :stopped => "stopped"
    :upstream_of(position) => chain.businesses[position].id
  }
}

// Returns none if the link has neither a view nor a business that's in the chain.
pub fn read_focus(chain: Chain, in_link: Str) -> Focus? {
  match in_link {
    "all" => :whole
    "affected" => :affected
    "stopped" => :stopped
    else => :upstream_of(try chain.position_of(kept_id(chain, in_link)))
  }
}

pub fn Focus.positions(self, chain: Chain, closure: Closure) -> List<Int> {
  match self {
    :upstream_of(position) => chain.upstream_of(position)
    :whole => chain.positions()

    // Otherwise there would be nothing to draw, and so no business to press.
    :affected | :stopped if closure.closed.is_empty() => chain.positions()
    :affected => chain.positions().filter(it => closure.effects[it] is not :untouched)
    :stopped => chain.positions().filter(it => closure.is_stopped[it])
  }
}

// `on.change` is given the choice as it goes in a link.
pub view FocusChoice(chain: Chain, focus: Focus, on.change: Text) {
  <select aria-label="Show" value={focus.in_link(chain)} on.change={on.change(value)}>
    <option value="all">"The whole chain"</option>
    <option value="affected">"Only what would close, stop or use another source"</option>
    <option value="stopped">"Only what would stop"</option>
    for factory in by_name(chain, chain.factories()) {
      <option value={factory.id}>"Only {factory.name} and its suppliers"</option>
    }
  </select>
}
