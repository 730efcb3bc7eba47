// Businesses that may be one, for the brand to merge or tell apart.
import ../../share/chain { Business, Chain }
import ../../src/duplicates { Suggestion }
import ../../src/mapping
import ./layout { Shell }
import ./merge_dialog { MergeDialog }
import ./wording { NameCell }

view LookalikesScreen() at "/businesses/lookalikes" in Shell {
  live chain = await Server.mapping.whole_chain()
  live suggestions = await Server.duplicates.suggestions()

  <title>"Possible duplicates"</title>
  <main class="flow">
    <hgroup>
      <h1>"Possible duplicates"</h1>
      <p>
        "One mill that's named under two addresses looks like two, and hides how much rests on it."
      </p>
    </hgroup>
    if @suggestions.is_empty() {
      <p class="empty">
        "No two businesses look alike. You can merge any two from either one's screen."
      </p>
    }
    <ul class="list lookalikes">
      for suggestion in @suggestions key suggestion.ids.join(" ") {
        if suggestion.ids.size == 2 {
          <PairRow chain={@chain} pair={suggestion}/>
        } else {
          <GroupRow chain={@chain} group={suggestion}/>
        }
      }
    </ul>
  </main>
}

view PairRow(chain: Chain, pair: Suggestion) {
  var is_merging = false

  first = chain.businesses.first_where(it => it.id == pair.ids[0]) else return
  second = chain.businesses.first_where(it => it.id == pair.ids[1]) else return

  <li>
    <div class="pair">
      for business in [first, second] {
        <NameCell id={business.id} name={business.name} address={business.address}/>
      }
    </div>
    <span class="row">
      <LikenessBadge suggestion={pair}/>
      <button aria-label="Merge {first.address} and {second.address}" on.click={@is_merging = true}>
        "Merge…"
      </button>
      <button
        class="ghost"
        aria-label="{first.address} and {second.address} are different"
        on.click={await Server.duplicates.dismiss(first.id, second.id)}
      >
        "They're different"
      </button>
    </span>
    if @is_merging {
      <MergeDialog business={first} other={copy second} on.close={@is_merging = false}/>
    }
  </li>
}

view GroupRow(chain: Chain, group: Suggestion) {
  var merging_id: Text? = none
  live ids = Set.of(group.ids)
  live members = chain.businesses.filter(it => @ids.has(it.id)).sorted_by(it => it.address[..])

  <li class="group">
    <div class="row">
      <b>"{@members.size} businesses"</b>
      <LikenessBadge suggestion={group}/>
      <button class="ghost end" on.click={await Server.duplicates.dismiss_group(group.ids)}>
        "They're all different"
      </button>
    </div>
    <ul class="members">
      for member in @members {
        <li>
          <NameCell id={member.id} name={member.name} address={member.address}/>
          <button
            class="small"
            aria-label="Merge {member.address} with another"
            on.click={@merging_id = member.id}
          >
            "Merge…"
          </button>
        </li>
      }
    </ul>
    if @members.first_where(it => @merging_id == it.id) is some(member) {
      <MergeDialog candidates={@members} business={member} on.close={@merging_id = none}/>
    }
  </li>
}

view LikenessBadge(suggestion: Suggestion) {
  <span class="badge">
    if suggestion.likeness is :name { "Similar name" } else { "Same domain" }
  </span>
}

pub view LookalikesNotice(suggestions: List<Suggestion>) {
  if not suggestions.is_empty() {
    <p class="alert warning">
      <span>
        "{how_many(suggestions)} of businesses may be the same, which could hide a risk. "
        <a href="/businesses/lookalikes">"Review"</a>
      </span>
    </p>
  }
}

// As in "1 group and 2 pairs".
fn how_many(suggestions: [Suggestion]) -> Text {
  pairs = suggestions.count(it => it.ids.size == 2)
  groups = suggestions.size - pairs
  var parts = List<Text>()
  if groups > 0 { parts.push(groups.with_noun("group", "groups")) }
  if pairs > 0 { parts.push(pairs.with_noun("pair", "pairs")) }
  parts.join(" and ")
}
