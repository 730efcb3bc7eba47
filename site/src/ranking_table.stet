// A table of ranked businesses, each with a bar for the factories that it's ranked by.
import fields
import extra/data_table
import ../../share/chain { Business, Chain }
import ../../share/rankings { Ranked }
import ../../share/whereabouts
import ./reminder { Reminder }
import ./wording { NameCell }

pub data Row {
  id: Text,
  rank: Int,
  name: Text,
  address: Text,
  tier: Int,
  count: Int,
  factories: Text,
}

pub Row is fields.Fields

pub fn business_rows(chain: Chain, ranking: [Ranked]) -> List<Row> {
  (tiers, ranks) = (chain.tiers(), rankings.shared_ranks(ranking.map(it => it.factories.size)))
  List.filled_by(ranking.size, i => {
    Ranked { position, factories } = ranking[i]
    business = chain.businesses[position]
    Row {
      id: business.id,
      rank: ranks[i],
      name: business.name,
      address: business.address,
      tier: tiers[position],
      count: factories.size,
      factories: factories.map(it => chain.businesses[it].name).sorted().join(", "),
    }
  })
}

// `listed` heads the first column, `counted` the column of bars, and `offered` the last one.
pub table Subject | listed: Str | counted: Str                | offered: Str | empty: Str {
  risks           | "Supplier"  | "Factories that would stop" | "Map"        | "So far, no supplier could stop a factory."
  unanswered      | "Supplier"  | "Factories downstream"      | "Form"       | "No supplier owes you an answer."
  unplaced        | "Business"  | "Factories downstream"      | "Place"      | "No business lacks a country or a town."
}

pub view RankingTable(chain: Chain, ranking: List<Ranked>, subject: Subject) {
  live total = chain.factories().size
  live places = whereabouts.places(chain)
  live columns = [
    data_table.column("name", subject.listed, also_shows: ["address"]),
    data_table.column("rank", "Rank"),
    data_table.column("tier", "Tier"),
    data_table.column("factories", subject.counted, sortable: false, cell_class: "wrap"),
    data_table.column("offer", subject.offered, has_data: false),
  ]
  live table = data_table.table(business_rows(chain, ranking), row => row.id, @columns)

  <data_table.Search table={@table}/>
  <data_table.Table table={@table} label={subject.counted} empty={subject.empty} class="ranking">
    view cell(row, field) {
      match field {
        "name" => <NameCell id={row.id} name={row.name} address={row.address}/>
        "factories" => <span class="share">
          <b>"{row.count} of {@total}"</b>
          <i class="bar" style.--share="{100 * row.count / max(1, @total)}%"></i>
          <small class="muted">{row.factories}</small>
        </span>
        "offer" => if subject is :risks {
          <a href="/map?closed={row.id}" aria-label="Show {row.name} on the map">"Show"</a>
        } else if chain.position_of(row.id) is some(position) {
          if subject is :unanswered {
            <Reminder business={chain.businesses[position]}/>
          } else if @places[position] is some(place) {
            "{place.label()}, with no town"
          } else {
            "No country"
          }
        }
        else => "{@table.cell_text(row, field)}"
      }
    }
  </data_table.Table>
  <data_table.Footer table={@table}/>
}
