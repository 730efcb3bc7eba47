// The diagram, under a sentence that says what one closure would do, and beside the details.
import ../../share/chain { Business, Chain }
import ../../share/rankings { Ranked }
import ./closure { Closure, closure_of }
import ./diagram { Diagram }
import ./wording { by_name, factory_count }

// `closed_id` is the business that's supposed to close, and starts as the worst one. `focus`
// narrows the diagram, and is "stopped" or a factory's id. `children` are the header's buttons.
pub view ChainMap(
  chain: Chain,
  edit closed_id: Text,
  edit focus: Text,
  is_example: Bool = false,
  children: view(),
) {
  live risks = rankings.risks(chain)
  live closed = chain.position_of(@closed_id) else @risks.first()?.position
  live closure = closure_of(chain, @closed)
  live shown = positions_to_show(chain, @closure, @focus)

  <header>
    <hgroup>
      <h1>{headline(chain, @closed)}</h1>
      <p>{coverage(chain)}</p>
    </hgroup>
    children()
  </header>
  <div class="map">
    <div class="stack">
      <div class="row">
        <FocusChoice chain={chain} focus={edit @focus}/>
        <p class="muted">"Press any business to see what its closure would do."</p>
        if not is_example and @closed is some(position) {
          business = chain.businesses[position]
          <a class="end" href="/businesses/{business.id}">"About {business.name}"</a>
        }
      </div>
      <Diagram chain={chain} shown={@shown} closure={@closure} on.choose={@closed_id = value}/>
    </div>
    <aside class="stack" aria-label="Findings">
      <WorstClosures chain={chain} risks={@risks} closed={@closed} on.choose={@closed_id = value}/>
      if @closed is some(position) {
        <Consequences chain={chain} closed={position} closure={@closure}/>
      }
    </aside>
  </div>
}

fn positions_to_show(chain: Chain, closure: Closure, focus: Str) -> List<Int> {
  if chain.position_of(focus) is some(factory) { return chain.upstream_of(factory) }
  is_narrowed = focus == "stopped" and closure.closed is not none
  chain.positions().filter(position => closure.is_stopped[position] or not is_narrowed)
}

pub fn headline(chain: Chain, closed: Int?) -> Text {
  position = closed else return "So far, no single supplier could stop a factory."
  business = chain.businesses[position]
  (stopped, total) = (chain.factories_stopped_by([position]).size, chain.factories().size)
  outcome: Text = if business.is_factory {
    if stopped == 0 {
      "no other factory"
    } else {
      stopped.with_noun("other factory", "other factories")
    }
  } else if stopped == 0 {
    "no factory"
  } else if total == 1 {
    "your factory"
  } else if stopped == total {
    "every one of your {total} factories"
  } else {
    "{stopped} of your {total} factories"
  }

  "If {business.name} closed, {outcome} would stop."
}

fn coverage(chain: Chain) -> Text {
  total = chain.businesses.size
  answers = chain.businesses.count(it => it.answered_at is not none)
  if answers == total { return "Every business in the chain has answered." }
  "Answers so far: {answers} of {total}. Those still to come may show more."
}

view FocusChoice(chain: Chain, edit focus: Text) {
  <select aria-label="Show" value={edit @focus}>
    <option value="">"The whole chain"</option>
    <option value="stopped">"Only what would stop"</option>
    for factory in by_name(chain, chain.factories()) {
      <option value={factory.id}>"Only {factory.name} and its suppliers"</option>
    }
  </select>
}

view Consequences(chain: Chain, closed: Int, closure: Closure) {
  live stopped = by_name(chain, chain.factories_stopped_by([closed]))
  live spared =
    by_name(chain, chain.factories_downstream_of([closed]).filter(it => not closure.is_stopped[it]))

  if not @stopped.is_empty() {
    <h2>"Would stop"</h2>
    <ul class="list would-stop">
      for factory in @stopped { <StoppedFactory factory={factory} closure={closure}/> }
    </ul>
  }
  if not @spared.is_empty() {
    <h2>"Would carry on"</h2>
    <ul class="list would-carry-on">
      for factory in @spared {
        <li><div>{factory.name}<small>"Draws on it, but has another route"</small></div></li>
      }
    </ul>
  }
}

view StoppedFactory(factory: Business, closure: Closure) {
  <li>
    <div>
      {factory.name}
      for i, material in closure.missing_at(factory) key i {
        // The brand may have taken comfort from alternatives, so those that fail stand out.
        <small class.danger={material.source_count() > 1}>
          "{material.name}: {what_stops(material.source_count())}"
        </small>
      }
    </div>
  </li>
}

fn what_stops(source_count: Int) -> Text {
  match source_count {
    1 => "its only source stops"
    2 => "both of its sources stop"
    else => "all {source_count} of its sources stop"
  }
}

view WorstClosures(chain: Chain, risks: List<Ranked>, closed: Int?, on.choose: Text) {
  <h2>"Worst closures"</h2>
  if risks.is_empty() {
    <p class="muted">"A supplier that could stop a factory will be listed here."</p>
  }
  <ol class="worst">
    for risk in risks[..min(risks.size, 5)] {
      business = chain.businesses[risk.position]
      <li>
        <button
          class="plain"
          aria-pressed={closed == risk.position}
          on.click={on.choose(business.id)}
        >
          <span>{business.name}</span>
          <span class="muted">{factory_count(risk.factories.size)}</span>
          <i class="bar" style.--share="{100 * risk.factories.size / chain.factories().size}%"></i>
        </button>
      </li>
    }
  </ol>
}
