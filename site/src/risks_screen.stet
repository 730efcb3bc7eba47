// Every supplier that could stop a factory by itself.
import ../../share/chain { Chain }
import ../../share/rankings { Ranked }
import ../../src/mapping
import ./layout { Shell }
import ./ranking_table { business_rows, RankingTable, Row }
import ./spreadsheet { DownloadButton }

view RisksScreen() at "/risks" in Shell {
  live chain = await Server.mapping.whole_chain()
  live risks = rankings.risks(@chain)

  <title>"Risks"</title>
  <main class="flow">
    <header>
      <hgroup>
        <h1>"Risks"</h1>
        <p>"If any one of these suppliers closed, a factory would run out of something."</p>
      </hgroup>
      <DownloadButton disabled={@risks.is_empty()} on.click={download(@chain, @risks)}/>
    </header>
    <RankingTable chain={@chain} ranking={@risks} subject={:risks}/>
  </main>
}

fn download(chain: Chain, risks: [Ranked]) {
  headings: List<Text> = [
    "Rank",
    "Supplier",
    "Contact",
    "Tier",
    "Factories that would stop",
    "Which",
  ]
  spreadsheet.download("risks.csv", headings, business_rows(chain, risks).map(row => cells_of(row)))
}

fn cells_of(row: Row) -> List<Text> {
  ["{row.rank}", row.name, row.address, "{row.tier}", "{row.count}", row.factories]
}
