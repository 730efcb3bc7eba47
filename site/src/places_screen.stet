// The towns and the countries, by the factories that their closure would lose.
import fields
import extra/data_table
import ../../share/chain { Chain }
import ../../share/place_rankings
import ../../share/rankings
import ../../share/whereabouts { Area }
import ../../src/mapping
import ./closure { id_of_place }
import ./layout { Shell }
import ./ranking_table { RankingTable }
import ./spreadsheet { DownloadButton }
import ./wording { by_name }

data Row {
  id: Text,
  rank: Int,
  place: Text,
  businesses: Int,
  lost: Int,
  closed: List<Text>,
  stopped: List<Stopped>,
}

Row is fields.Fields

data Stopped { name: Text, is_only_together: Bool }

Stopped is fields.Fields

view PlacesScreen() at "/places" in Shell {
  live chain = await Server.mapping.whole_chain()
  live areas = whereabouts.areas(@chain)
  live towns = place_rows(@chain, @areas.filter(area => area.place.has_town()))
  live countries = place_rows(@chain, @areas.filter(area => not area.place.has_town()))
  live unplaced = place_rankings.unplaced(@chain)

  <title>"Places"</title>
  <main class="flow">
    <header>
      <hgroup>
        <h1>"Places"</h1>
        <p>
          "If a place closed, you'd lose the factories in it and those that then stop. “Only together” marks one that no single business there would stop, which Risks can't show."
        </p>
      </hgroup>
      <DownloadButton disabled={@areas.is_empty()} on.click={download(@towns, @countries)}/>
    </header>
    <section class="towns">
      <h2>"Towns"</h2>
      <PlaceTable rows={@towns} kind="Town" total={@chain.factories().size}/>
    </section>
    <section class="countries">
      <h2>"Countries"</h2>
      <PlaceTable rows={@countries} kind="Country" total={@chain.factories().size}/>
    </section>
    <section class="chase unplaced">
      <h2>"Lacking a country or a town"</h2>
      <p class="muted">
        "These don't close with any town, so the figures above may be too low. You can set a business's place on its screen."
      </p>
      <RankingTable chain={@chain} ranking={@unplaced} subject={:unplaced}/>
    </section>
  </main>
}

view PlaceTable(rows: List<Row>, kind: Str, total: Int) {
  live columns = [
    data_table.column("place", kind, cell_class: "wrap"),
    data_table.column("rank", "Rank"),
    data_table.column("businesses", "Businesses"),
    data_table.column("lost", "Factories lost"),
    data_table.column("closing", "Would close", cell_class: "wrap", has_data: false),
    data_table.column("stopping", "Would stop", cell_class: "wrap", has_data: false),
    data_table.column("offer", "Map", has_data: false),
  ]
  live table = data_table.table(rows, row => row.id, @columns)

  <data_table.Search table={@table}/>
  <data_table.Table
    table={@table}
    label="Factories lost, by {kind.lower_ascii()}"
    empty="No business has a {kind.lower_ascii()} yet."
  >
    view cell(row, field) {
      match field {
        "place" => <b>{row.place}</b>
        "lost" => "{row.lost} of {total}"
        "closing" => "{row.closed.join(", ")}"
        "stopping" => <StoppedNames factories={row.stopped}/>
        "offer" => <a href="/map?closed={row.id}" aria-label="Show {row.place} on the map">
          "Show"
        </a>
        else => "{@table.cell_text(row, field)}"
      }
    }
  </data_table.Table>
  <data_table.Footer table={@table} label="Pages by {kind.lower_ascii()}"/>
}

view StoppedNames(factories: List<Stopped>) {
  <span>
    for i, factory in factories key i {
      if i > 0 { ", " }
      {factory.name}
      if factory.is_only_together { " " <span class="badge danger">"Only together"</span> }
    }
  </span>
}

fn place_rows(chain: Chain, areas: [Area]) -> List<Row> {
  losses = place_rankings.losses(chain, areas)
  ranks = rankings.shared_ranks(losses.map(it => it.count()))
  List.filled_by(losses.size, i => {
    loss = losses[i]
    stopped = loss.stopped.map(position => Stopped {
      name: chain.businesses[position].name,
      is_only_together: loss.only_together.has(position),
    })

    Row {
      id: id_of_place(loss.area.place),
      rank: ranks[i],
      place: loss.area.place.label(),
      businesses: loss.area.members.size,
      lost: loss.count(),
      closed: by_name(chain, loss.closed).map(factory => factory.name),
      stopped: stopped.sorted_by(factory => factory.name.lower_ascii()),
    }
  })
}

fn download(towns: [Row], countries: [Row]) {
  headings: List<Text> = [
    "Kind", "Rank", "Place", "Businesses", "Factories lost", "Would close", "Would stop",
    "Only together",
  ]
  rows = towns.map(row => cells_of("Town", row)) + countries.map(row => cells_of("Country", row))
  spreadsheet.download("places.csv", headings, rows)
}

fn cells_of(kind: Str, row: Row) -> List<Text> {
  [
    kind,
    "{row.rank}",
    row.place,
    "{row.businesses}",
    "{row.lost}",
    row.closed.join(", "),
    row.stopped.map(it => it.name).join(", "),
    row.stopped.filter(it => it.is_only_together).map(it => it.name).join(", "),
  ]
}
