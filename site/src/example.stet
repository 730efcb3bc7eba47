// A made-up chain, to show a brand what the answers will reveal. It's never saved.
import ../../share/chain { Business, Chain, Material, Source }
import ../../share/place

data Builder { businesses: List<Business> = [] }

// Four of the seven factories rest on one spinning mill, though two of them list alternatives.
pub fn example_chain() -> Chain { example }

// This is worked out by the build, so that the page needs no Unicode tables to read its places.
const example: Chain = made_up_chain()

fn made_up_chain() -> Chain {
  var chain = Builder {}
  sindh = chain.origin("Sindh Growers' Co-op", "Sanghar, Pakistan")
  bahia = chain.unanswered("Bahia Cotton")
  otago = chain.origin("Otago Merino Station", "Wanaka, New Zealand")

  indus = chain.supplier("Indus Spinning Mill", "Kotri, Pakistan", [("Raw cotton", [sindh, bahia])])
  adana = chain.unanswered("Adana Yarns")
  dyes = chain.unanswered("Vapi Dyestuffs")

  padma =
    chain.supplier("Padma Denim", "Savar, Bangladesh", [("Yarn", [indus]), ("Indigo", [dyes])])
  lyallpur = chain.supplier("Lyallpur Weaving", "Faisalabad, Pakistan", [("Yarn", [indus])])
  dong_nai = chain.supplier("Dong Nai Knits", "Bien Hoa, Vietnam", [("Yarn", [indus])])
  kongu = chain.supplier("Kongu Knitters", "Erode, India", [("Yarn", [indus])])
  bursa = chain.supplier("Bursa Looms", "Bursa, Türkiye", [("Yarn", [adana, indus])])
  biella = chain.supplier("Biella Spinners", "Biella, Italy", [("Wool", [otago])])
  zips = chain.unanswered("Keelung Zipper")

  chain.factory("Meghna Apparel", "Gazipur, Bangladesh", [
    ("Denim", [padma, lyallpur]),
    ("Zips", [zips]),
  ])
  chain.factory("Colombo Casuals", "Colombo, Sri Lanka", [("Twill", [lyallpur]), ("Zips", [zips])])
  chain.factory("Saigon Stitch", "Thu Duc, Vietnam", [("Jersey", [dong_nai])])
  chain.factory("Tirupur Tees", "Tirupur, India", [("Jersey", [kongu, dong_nai])])
  chain.factory("Izmir Shirtmakers", "Izmir, Türkiye", [("Poplin", [bursa, lyallpur])])
  chain.factory("Porto Knitwear", "Porto, Portugal", [("Merino yarn", [biella])])
  silent = chain.unanswered("Atlas Outerwear")
  chain.businesses[silent].is_factory = true
  Chain { businesses: chain.businesses }
}

// Each of these adds a business, and all but `factory` return its position.
fn Builder.unanswered(edit self, name: Str) -> Size {
  id = name.lower_ascii().replace("'", "").replace(" ", "-")
  @businesses.push(Business { id, name, address: "office@{id}.example", asked_at: Moment.epoch() })
  @businesses.size - 1
}

fn Builder.origin(edit self, name: Str, location: Str) -> Size { @supplier(name, location, []) }

fn Builder.supplier(edit self, name: Str, location: Str, needs: [(Text, List<Size>)]) -> Size {
  materials = needs.map(((material, sources)) => Material {
    name: material,
    sources: sources.map(position => Source { position, named_as: @businesses[position].name }),
  })

  position = @unanswered(name)
  edit added = @businesses[position]
  added.own_place = place.in_location(location)?.place()
  (added.answered_at, added.materials) = (Moment.epoch(), materials)
  position
}

fn Builder.factory(edit self, name: Str, location: Str, needs: [(Text, List<Size>)]) {
  position = @supplier(name, location, needs)
  @businesses[position].is_factory = true
}
