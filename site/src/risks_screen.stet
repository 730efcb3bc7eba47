// Every supplier that could stop a factory by itself.
import browser
import csv
import icons { Icon }
import ../../share/chain { Chain }
import ../../share/rankings
import ../../src/mapping
import ./layout { Shell }
import ./ranking_table { RankingTable }

view RisksScreen() at "/risks" in Shell {
  live chain = await Server.mapping.whole_chain()
  live risks = rankings.risks(@chain)

  <title>"Risks"</title>
  <main class="flow">
    <header>
      <hgroup>
        <h1>"Risks"</h1>
        <p>"If any one of these suppliers closed, a factory would run out of something."</p>
      </hgroup>
      <button
        disabled={@risks.is_empty()}
        on.click={Files.download(File([sheet_of(@chain)], "risks.csv"))}
      >
        <Icon name={icons.download}/>"Download"
      </button>
    </header>
    <RankingTable chain={@chain} ranking={@risks} subject={:risks}/>
  </main>
}

// Suppliers typed these names, so the writer keeps a spreadsheet from running one as a formula.
fn sheet_of(chain: Chain) -> Text {
  var sheet = csv.Writer.for_people(',')
  sheet.write_row(["Rank", "Supplier", "Contact", "Tier", "Factories that would stop", "Which"])
  for row in ranking_table.rows_of(chain, rankings.risks(chain)) {
    sheet.write_row([
      "{row.rank}",
      row.name,
      row.address,
      "{row.tier}",
      "{row.count}",
      row.factories,
    ])
  }

  "\u{feff}{sheet.take_text()}"  // Excel needs this mark to read accents.
}
