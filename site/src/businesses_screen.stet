// The brand's directory: every business in the chain, to search and sort.
import fields
import extra/data_table { DataTable, FilterOption }
import ../../share/chain { Chain }
import ../../share/whereabouts
import ../../src/brand
import ../../src/duplicates
import ../../src/mapping
import ./add_factory { AddFactoryButton }
import ./brand_form { BrandForm }
import ./layout { Shell }
import ./lookalikes_screen { LookalikesNotice }
import ./wording { NameCell, place_text, Standing, standing_of, StandingBadge }

data Row {
  id: Text,
  name: Text,
  address: Text,
  kind: Text,
  tier: Int,
  place: Text,
  standing: Standing,
}

Row is fields.Fields

view BusinessesScreen() at "/businesses" in Shell {
  live brand_name = await Server.brand.name()
  live chain = await Server.mapping.whole_chain()
  live lookalikes = await Server.duplicates.suggestions()
  live columns = [
    data_table.column("name", "Business", also_shows: ["address"]),
    data_table.column("kind", "Kind", filter: true),
    data_table.column("tier", "Tier"),
    data_table.column("place", "Place"),
    data_table.column("standing", "Form", options: Standing.all.map(it => FilterOption {
      value: it.name,
      label: it.label,
    })),
  ]
  live table = data_table.table(rows_of(@chain), row => row.id, @columns, default_sort: "tier,name")

  <title>"Businesses"</title>
  <main class="flow">
    <header>
      <hgroup>
        <h1>"Businesses"</h1>
        <p>"Your factories, and everyone that their answers lead to."</p>
      </hgroup>
      <AddFactoryButton/>
    </header>
    <LookalikesNotice suggestions={@lookalikes}/>
    <DataTable
      table={@table}
      label="Businesses"
      empty="Add a factory, and its suppliers will follow."
    >
      view cell(row, field) {
        match field {
          "name" => <NameCell id={row.id} name={row.name} address={row.address}/>
          "standing" => <StandingBadge standing={row.standing}/>
          else => "{@table.cell_text(row, field)}"
        }
      }
    </DataTable>
    <section>
      <h2>"Who is asking"</h2>
      <p class="muted">"Suppliers see this name in their email and on their form."</p>
      <BrandForm name={@brand_name}/>
    </section>
  </main>
}

fn rows_of(chain: Chain) -> List<Row> {
  (tiers, places) = (chain.tiers(), whereabouts.places(chain))
  chain.positions().map(position => {
    business = chain.businesses[position]
    Row {
      id: business.id,
      name: business.name,
      address: business.address,
      kind: if business.is_factory { "Factory" } else { "Supplier" },
      tier: tiers[position],
      place: place_text(business, places[position]),
      standing: standing_of(business),
    }
  })
}
