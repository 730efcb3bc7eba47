// Pairs of businesses that may be one, for the brand to merge or tell apart.
import ../../share/chain { Business, Chain }
import ../../src/duplicates { Pair }
import ../../src/mapping
import ./layout { Shell }
import ./merge_dialog { MergeDialog }
import ./wording { NameCell }

view LookalikesScreen() at "/businesses/lookalikes" in Shell {
  live chain = await Server.mapping.whole_chain()
  live pairs = await Server.duplicates.suggestions()

  <title>"Possible duplicates"</title>
  <main class="flow">
    <hgroup>
      <h1>"Possible duplicates"</h1>
      <p>
        "One mill that's named under two addresses looks like two, and hides how much rests on it."
      </p>
    </hgroup>
    if @pairs.is_empty() {
      <p class="empty">
        "No two businesses look alike. You can merge any two from either one's screen."
      </p>
    }
    <ul class="list lookalikes">
      for pair in @pairs key (pair.first_id, pair.second_id) {
        <PairRow chain={@chain} pair={pair}/>
      }
    </ul>
  </main>
}

view PairRow(chain: Chain, pair: Pair) {
  var is_merging = false

  first = chain.businesses.first_where(it => it.id == pair.first_id) else return
  second = chain.businesses.first_where(it => it.id == pair.second_id) else return

  <li>
    <div class="pair">
      for business in [first, second] {
        <NameCell id={business.id} name={business.name} address={business.address}/>
      }
    </div>
    <span class="row">
      <span class="badge">
        if pair.likeness is :name { "Similar name" } else { "Same domain" }
      </span>
      <button aria-label="Merge {first.address} and {second.address}" on.click={@is_merging = true}>
        "Merge…"
      </button>
      <button
        class="ghost"
        aria-label="{first.address} and {second.address} are different"
        on.click={await Server.duplicates.dismiss(first.id, second.id)}
      >
        "They're different"
      </button>
    </span>
    if @is_merging {
      <MergeDialog
        chain={chain}
        business={first}
        other={copy second}
        on.close={@is_merging = false}
      />
    }
  </li>
}

pub view LookalikesNotice(count: Int) {
  if count > 0 {
    <p class="alert warning">
      <span>
        "{count.with_noun("pair", "pairs")} of businesses may be the same, which could hide a risk. "
        <a href="/businesses/lookalikes">"Review"</a>
      </span>
    </p>
  }
}
