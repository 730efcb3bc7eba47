// Sends the server any run of answers, and compares what it does with a slow, plain model.
import calls { Edit }
import server/scenarios { TestClient }
import ../share/chain { Business }
import ../share/rankings
import ./helpers { brand_with, buying, origin }
import ./main { play }
import ./mapping
import ./on_behalf

type Number = Int where 0 <= it <= 6
type Alternatives = List<Number> where 1 <= it.size <= 3
type Needs = List<Alternatives> where it.size <= 2
type Steps = List<(Number, Needs)> where it.size <= 12

const factory_names: List<Text> = ["b0", "b1", "b2"]

// Each business that has answered, with the names of each of its materials' sources.
type Answers = Map<Text, List<List<Text>>>

// Spreads from `start` until nothing changes, to each business for which `follows` says so.
fn spread(answers: Answers, start: Str, follows: fn([Text], [Text]) -> Bool) -> List<Text> {
  var reached: List<Text> = [start]
  for _ in 0..answers.size {
    for name, materials in answers {
      if not reached.has(name) and materials.any(sources => follows(sources, reached)) {
        reached.push(name)
      }
    }
  }

  reached
}

fn downstream(answers: Answers, name: Str) -> List<Text> {
  spread(answers, name, (sources, reached) => sources.any(it => reached.has(it)))
}

fn stopped(answers: Answers, name: Str) -> List<Text> {
  spread(answers, name, (sources, reached) => sources.all(it => reached.has(it)))
}

fn other_factories(name: Str, among: [Text]) -> List<Text> {
  factory_names.filter(factory => factory != name and among.has(factory))
}

// Returns whether the server accepted the answer.
fn try_answer(admin: TestClient, id: Str, name: Str, materials: List<List<Text>>) -> Bool {
  answer = if materials.is_empty() { origin(name) } else { buying(name, materials) }
  earlier = admin.send(Server.on_behalf.form(id)).answer
  _ = admin.send(Server.on_behalf.answer(id, Edit.of(earlier, some(answer)))) catch refusal {
    expect refusal.message.contains("supply loop") or refusal.message.contains("its own source")
    return false
  }

  true
}

fn check_findings(admin: TestClient, answers: Answers) {
  chain = admin.send(Server.mapping.whole_chain())
  (risks, waiting) = (rankings.risks(chain), rankings.unanswered(chain))
  for number in 0..=6 {
    name: Text = "b{number}"
    position = chain.businesses.find_where(it => it.name == name)
    expect (position is not none) == downstream(answers, name).any(it => factory_names.has(it))

    risk = risks.first_where(it => position == it.position)?.factories else []
    expect risk.map(it => chain.businesses[it].name).sorted()
      == other_factories(name, stopped(answers, name))

    chased = waiting.first_where(it => position == it.position)
    expect (chased is not none) == (position is not none and not answers.has(name))
    if chased is some(ranked) {
      expect ranked.factories.map(it => chain.businesses[it].name).sorted()
        == other_factories(name, downstream(answers, name))
    }
  }
}

test "just the loops are refused, and the findings follow from the rest" (steps: Steps)
    with scenarios {
  set_time_limit(5m)
  play(() => {
    admin = brand_with(factory_names)
    var answers = Answers()
    for (number, needs) in steps {
      // Only a business in the chain can be found to answer for.
      businesses = admin.send(Server.mapping.whole_chain()).businesses
      Business { id, name, .. } = businesses[number % businesses.size]
      materials = needs.map(sources => Set.of(sources.map(it => Text("b{it}"))).into_list())
      makes_loop = materials.any(sources => sources.any(it => downstream(answers, name).has(it)))
      expect try_answer(admin, id, name, materials) == not makes_loop
      if not makes_loop { answers[name] = materials }
    }

    check_findings(admin, answers)
  })
}
