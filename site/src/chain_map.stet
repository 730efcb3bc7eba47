// The diagram, under a sentence that says what a closure would do, and beside the details.
import ../../share/chain { Business, Chain }
import ../../share/rankings { Ranked }
import ./closure { closable_business, closables, Closure, closure_of, nothing_id, read_link }
import ./closure_picker { ClosurePicker }
import ./diagram { Diagram }
import ./focus { Focus, FocusChoice, read_focus }
import ./wording { by_name, factory_count }

// On a longer chain, what's closed could be far out of sight.
const most_to_open_whole = 30

// `closed_ids` stand for the businesses and places that are supposed to close, and with none it's
// the worst business. `focus_in_link` stands for a Focus, or is empty to leave that to the map.
// `children` are the header's buttons.
pub view ChainMap(
  chain: Chain,
  edit closed_ids: List<Text>,
  edit focus_in_link: Text,
  is_example: Bool = false,
  children: view(),
) {
  live risks = rankings.risks(chain)
  live offered = closables(chain)
  live linked = read_link(chain, @offered, @closed_ids)
  live is_default = @linked.chosen.is_empty() and not @closed_ids.has(nothing_id)
  live worst = @risks[..min(@risks.size, 1)].map(risk => closable_business(chain, risk.position))
  live closure = closure_of(chain, if @is_default { @worst } else { @linked.chosen })
  live only_business = @closure.only_business(chain)

  // This is settled once, so that the view doesn't change at a press or as answers arrive.
  var opens_narrowed = chain.businesses.size > most_to_open_whole and not @closure.closed.is_empty()
  live asked_focus = read_focus(chain, @focus_in_link)
  live focus: Focus = @asked_focus else if @opens_narrowed { :affected } else { :whole }
  live shown = @focus.positions(chain, @closure)

  // All else in this view is downstream of the one that closes, so that has a column to itself.
  live starts_at_top = @focus is :affected and @closure.closed.size == 1

  if @linked.ignored > 0 {
    <p class="alert warning ignored">
      "This link closes {@linked.ignored.with_noun("business or place that has", "businesses or places that have")} left your chain, which the map ignores."
      if @is_default and not @worst.is_empty() { " It shows the worst single closure instead." }
    </p>
  }
  if @asked_focus is none and not @focus_in_link.is_empty() {
    <p class="alert warning ignored">
      "This link narrows the map to a factory that has left your chain, which the map ignores."
    </p>
  }
  <header>
    <hgroup>
      <h1>
        if @is_default and @worst.is_empty() {
          "So far, no single supplier could stop a factory."
        } else {
          {headline(chain, @closure)}
        }
      </h1>
      <p>{coverage(chain)}</p>
    </hgroup>
    children()
  </header>
  <div class="map">
    <div class="stack">
      <ClosurePicker
        offered={@offered}
        chosen={@closure.chosen}
        on.change={@closed_ids = if value.is_empty() { [nothing_id] } else { value }}
      />
      <div class="row">
        <FocusChoice chain={chain} focus={@focus} on.change={@focus_in_link = value}/>
        <p class="muted">"Press any business to see what its closure would do."</p>
        if not is_example and @only_business is some(business) {
          <a class="end" href="/businesses/{business.id}">"About {business.name}"</a>
        }
      </div>
      <Diagram
        chain={chain}
        shown={@shown}
        closure={@closure}
        starts_at_top={@starts_at_top}
        on.choose={@closed_ids = [value]}
      />
    </div>
    <aside class="stack" aria-label="Findings">
      <WorstClosures
        chain={chain}
        risks={@risks}
        closed_id={@only_business?.id}
        on.choose={@closed_ids = [value]}
      />
      <Consequences chain={chain} closure={@closure}/>
    </aside>
  </div>
}

pub fn headline(chain: Chain, closure: Closure) -> Text {
  if closure.chosen.is_empty() { return "Nothing is closed." }
  (closed, total) = (chain.factories_among(closure.closed).size, chain.factories().size)
  stopped = chain.factories_stopped_by(closure.closed).size
  others: Text = if stopped == 0 {
    "no other factory"
  } else {
    stopped.with_noun("other factory", "other factories")
  }

  outcome: Text = if closed == 0 {
    "{share_of_factories(stopped, total)} would stop"
  } else if closure.only_business(chain) is not none {
    "{others} would stop"
  } else if closed == total {
    "{share_of_factories(closed, total)} would close"
  } else {
    "{share_of_factories(closed, total)} would close, and {others} would stop"
  }

  "If {listed(closure.chosen.map(it => it.name))} closed, {outcome}."
}

fn share_of_factories(count: Int, total: Int) -> Text {
  if count == 0 { return "no factory" }
  if total == 1 { return "your factory" }
  if count == total {
    "every one of your {total} factories"
  } else {
    "{count} of your {total} factories"
  }
}

fn listed(names: [Text]) -> Text {
  match names {
    [only] => only
    [first, second] => "{first} and {second}"
    [first, second, third] => "{first}, {second} and {third}"
    else => "{names[0]}, {names[1]} and {names.size - 2} more"
  }
}

fn coverage(chain: Chain) -> Text {
  total = chain.businesses.size
  answers = chain.businesses.count(it => it.answered_at is not none)
  if answers == total { return "Every business in the chain has answered." }
  "Answers so far: {answers} of {total}. Those still to come may show more."
}

view Consequences(chain: Chain, closure: Closure) {
  live closed = by_name(chain, chain.factories_among(closure.closed))
  live stopped = by_name(chain, chain.factories_stopped_by(closure.closed))
  live downstream = chain.factories_downstream_of(closure.closed)
  live spared = by_name(chain, @downstream.filter(it => not closure.is_stopped[it]))

  if not @closed.is_empty() {
    <h2>"Would close"</h2>
    <ul class="list would-close">
      for factory in @closed { <li><div>{factory.name}</div></li> }
    </ul>
  }
  if not @stopped.is_empty() {
    <h2>"Would stop"</h2>
    <ul class="list would-stop">
      for factory in @stopped { <StoppedFactory factory={factory} closure={closure}/> }
    </ul>
  }
  if not @spared.is_empty() {
    <h2>"Would carry on"</h2>
    <ul class="list would-carry-on">
      for factory in @spared {
        <li><div>{factory.name}<small>"Draws on it, but has another route"</small></div></li>
      }
    </ul>
  }
}

view StoppedFactory(factory: Business, closure: Closure) {
  <li>
    <div>
      {factory.name}
      for i, material in closure.missing_at(factory) key i {
        // The brand may have taken comfort from alternatives, so those that fail stand out.
        <small class.danger={material.source_count() > 1}>
          "{material.name}: {what_stops(material.source_count())}"
        </small>
      }
    </div>
  </li>
}

fn what_stops(source_count: Int) -> Text {
  match source_count {
    1 => "its only source stops"
    2 => "both of its sources stop"
    else => "all {source_count} of its sources stop"
  }
}

view WorstClosures(chain: Chain, risks: List<Ranked>, closed_id: Text?, on.choose: Text) {
  <h2>"Worst closures"</h2>
  if risks.is_empty() {
    <p class="muted">"A supplier that could stop a factory will be listed here."</p>
  }
  <ol class="worst">
    for risk in risks[..min(risks.size, 5)] {
      business = chain.businesses[risk.position]
      <li>
        <button
          class="plain"
          aria-pressed={closed_id == business.id}
          on.click={on.choose(business.id)}
        >
          <span>{business.name}</span>
          <span class="muted">{factory_count(risk.factories.size)}</span>
          <i class="bar" style.--share="{100 * risk.factories.size / chain.factories().size}%"></i>
        </button>
      </li>
    }
  </ol>
}
