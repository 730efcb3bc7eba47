// The brand's first screen, which draws its chain, and the same for a made-up one.
import ../../src/brand
import ../../src/duplicates
import ../../src/mapping
import ./add_factory { AddFactoryButton }
import ./brand_form { BrandForm }
import ./chain_map { ChainMap }
import ./example { example_chain }
import ./held_forms { HeldNotice }
import ./layout { Shell }
import ./lookalikes_screen { LookalikesNotice }

view MapScreen(edit closed: List<Text> = [], edit focus: Text = "") at "/map" in Shell {
  live chain = await Server.mapping.whole_chain()
  live lookalikes = await Server.duplicates.suggestions()
  live brand_name = await Server.brand.name()

  <title>"Map"</title>
  if @chain.businesses.is_empty() {
    <main class="flow narrow">
      <hgroup>
        <h1>"Do your factories all lean on one mill?"</h1>
        <p>
          "Ask them who supplies their fabric. Each supplier that they name is asked in turn, and the map draws itself as the answers arrive."
        </p>
      </hgroup>
      <ol class="first-steps">
        <li class="card stack"><h2>"1. Say who is asking"</h2><BrandForm name={@brand_name}/></li>
        <li class="card stack">
          <h2>"2. Send the first form"</h2>
          <div class="row"><AddFactoryButton/><a href="/example">"See an example first"</a></div>
        </li>
      </ol>
    </main>
  } else {
    <main class="flow map-page">
      <HeldNotice chain={@chain}/>
      <LookalikesNotice suggestions={@lookalikes}/>
      <ChainMap chain={@chain} closed_ids={edit @closed} focus_in_link={edit @focus}>
        <AddFactoryButton/>
      </ChainMap>
    </main>
  }
}

view ExampleScreen(edit closed: List<Text> = [], edit focus: Text = "") at "/example" in Shell {
  live chain = example_chain()

  <title>"An example"</title>
  <main class="flow map-page">
    <p class="alert primary">"This is an example, and its businesses are made up."</p>
    <ChainMap
      chain={@chain}
      closed_ids={edit @closed}
      focus_in_link={edit @focus}
      is_example={true}
    >
      <a class="button" href="/map">"Back to your map"</a>
    </ChainMap>
  </main>
}
