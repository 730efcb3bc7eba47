// The businesses that haven't answered, in the order that's worth chasing them.
import ../../share/rankings
import ../../src/mapping
import ./layout { Shell }
import ./ranking_table { RankingTable }
import ./reminder { Reminder }
import ./wording { BusinessLink }

view ChaseScreen() at "/chase" in Shell {
  live chain = await Server.mapping.whole_chain()
  live waiting = rankings.unanswered(@chain)

  // Only a factory can have none downstream, so those get a list of their own.
  live suppliers = @waiting.filter(it => not it.factories.is_empty())
  live factories = @waiting.filter(it => it.factories.is_empty())

  <title>"To chase"</title>
  <main class="flow chase">
    <hgroup>
      <h1>"To chase"</h1>
      <p>
        "These suppliers haven't answered. The more factories lie downstream, the more an answer could reveal."
      </p>
    </hgroup>
    <RankingTable chain={@chain} ranking={@suppliers} subject={:unanswered}/>
    if not @factories.is_empty() {
      <section>
        <h2>"Factories that haven't answered"</h2>
        <p class="muted">
          "Nothing is known of their suppliers, so no closure is shown to stop them."
        </p>
        <ul class="list silent-factories">
          for waiting in @factories key @chain.businesses[waiting.position].id {
            factory = @chain.businesses[waiting.position]
            <li>
              <div><BusinessLink business={factory}/><small>{factory.address}</small></div>
              <Reminder business={factory}/>
            </li>
          }
        </ul>
      </section>
    }
  </main>
}
