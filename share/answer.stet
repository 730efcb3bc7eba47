// What a business says on the questionnaire. It has only what was typed, so a supplier can be shown
// its own answer without learning anything about the rest of the chain.
import email { Email }
import ./names
import ./names { BusinessName, Location, MaterialName }
import ./place { TypedPlace }

pub const max_materials = 30
pub const max_sources = 12

// The ids only tell a form's rows apart, so that two people's edits can be matched up.
pub data Source {
  key id: Int,
  name: BusinessName,
  address: Email,
  place: TypedPlace = TypedPlace {},
}

pub type Sources = List<Source>
  where 1 <= it.size <= max_sources, "List from 1 to 12 sources for each material."

pub data Material { key id: Int, name: MaterialName, sources: Sources }

pub type Materials = List<Material>
  where 1 <= it.size <= max_materials, "List from 1 to 30 materials."

pub type Supply = buys(Materials) | origin

// `location` is what an earlier release's form asked for, in place of `place`.
pub data Answer {
  name: BusinessName,
  location: Location = "",
  place: TypedPlace = TypedPlace {},
  supply: Supply,
}

// A saved answer as the form and the chain have it, with any old location read as its place.
pub fn Answer.with_location_read(self) -> Answer {
  if @location.is_empty() or @place.country is not none { return self }
  Answer { ..self, location: "", place: place.in_location(@location) else return self }
}

pub fn Answer.materials(self) -> List<Material> {
  match @supply {
    :buys(materials) => materials
    :origin => []
  }
}

// The sources of all the materials. A business that supplies two of them comes twice.
pub fn Answer.sources(self) -> List<Source> { @materials().flat_map(material => material.sources) }

pub fn Answer.has_visible_names(self) -> Bool {
  names.is_visible(@name) and @materials().all(material => {
    names.is_visible(material.name) and material.sources.all(it => names.is_visible(it.name))
  })
}
