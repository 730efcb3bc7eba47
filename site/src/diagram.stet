// The chain as a picture, with one closure's effects marked on it.
import extra/zoomable { Zoomable }
import widgets/tooltips
import ../../share/chain { Business, Chain }
import ../../share/whereabouts
import ./closure { Closure, Effect }
import ./diagram_layout { Box, box_height, box_width, Thread }
import ./wording { place_text, standing_of }

const longest_name = 21  // that fits in a box

// `shown` has the positions to draw, and `on.choose` is given the id of a business that's pressed.
pub view Diagram(
  chain: Chain,
  shown: List<Int>,
  closure: Closure,
  starts_at_top: Bool,
  on.choose: Text,
) {
  live drawing = diagram_layout.draw(chain, shown, starts_at_top)
  live places = whereabouts.places(chain)

  // The broken threads are drawn last, so that none is hidden.
  live threads = @drawing.threads.sorted_by(thread => closure.is_stopped[thread.source])

  <figure class="diagram">
    <Zoomable label="The supply chain">
      <svg viewBox="0 0 {@drawing.width} {@drawing.height}" role="group" aria-label="Businesses">
        for i, left in @drawing.columns key i {
          <text class="tier" x={left + box_width / 2} y="28">"Tier {i + 1}"</text>
        }
        for thread in @threads key (thread.source, thread.customer) {
          <ThreadLine chain={chain} thread={thread} is_broken={closure.is_stopped[thread.source]}/>
        }
        for box in @drawing.boxes key chain.businesses[box.position].id {
          business = chain.businesses[box.position]
          <BusinessBox
            business={business}
            place={place_text(business, @places[box.position])}
            box={box}
            effect={closure.effects[box.position]}
            on.choose={on.choose(business.id)}
          />
        }
      </svg>
    </Zoomable>
    <Legend/>
    <tooltips.Tooltips/>
  </figure>
}

view ThreadLine(chain: Chain, thread: Thread, is_broken: Bool) {
  (source, customer) = (chain.businesses[thread.source], chain.businesses[thread.customer])
  supplied = customer.materials_from(thread.source)

  label: Text = "{source.name} to {customer.name}: {supplied.map(it => it.name).join(", ")}"

  <path
    class="thread"
    class.alternative={supplied.all(material => material.source_count() > 1)}
    class.broken={is_broken}
    d={thread.path()}
    role="img"
    aria-label={label}
    data-tip={label}
  />
}

view BusinessBox(business: Business, place: Str, box: Box, effect: Effect, on.choose) {
  <g
    class="business {effect.name}"
    class.factory={business.is_factory}
    class.waiting={business.answered_at is none}
    transform="translate({box.corner.x} {box.corner.y})"
    role="button"
    tabindex="0"
    aria-label="{business.name}: {caption(business, place, effect)}"
    data-tip={if business.name.char_count() > longest_name { business.name }}
    aria-pressed={effect is :closed}
    on.click={on.choose()}
    on.keydown.enter={on.choose()}
    on.keydown.space={on.choose()}
  >
    <rect width={box_width} height={box_height} rx="7"/>
    if business.is_factory {
      <rect class="tag" x={box_width - 12} y="10" width="4" height="28" rx="2"/>
    }
    <text class="name" x="12" y="20">{shortened(business.name, longest_name)}</text>
    <text class="caption" x="12" y="37">{shortened(caption(business, place, effect), 26)}</text>
  </g>
}

// An effect is put in words too, since color alone wouldn't tell everyone.
fn caption(business: Business, place: Str, effect: Effect) -> Text {
  if effect is not :untouched { return effect.label }
  standing = standing_of(business)
  if standing is :answered and not place.is_empty() { place } else { standing.label }
}

fn shortened(text: Str, most: Int) -> Text {
  if text.char_count() <= most { return text }
  var kept = ""
  for character in text.chars {
    if kept.char_count() < most - 1 { kept.push_char(character) }
  }

  "{kept.trim()}…"
}

view Legend() {
  <figcaption>
    <span><i class="key line"></i>"Only source"</span>
    <span><i class="key line alternative"></i>"One of several"</span>
    <span><i class="key factory"></i>"Your factory"</span>
    <span><i class="key waiting"></i>"No answer yet"</span>
    <span><i class="key stopped"></i>"Stops"</span>
    <span><i class="key strained"></i>"Uses another source"</span>
  </figcaption>
}
