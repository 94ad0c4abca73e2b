// The reference sample, whose composition is known. Its components are also the ones that analyzers
// report for every other sample.
import json { Json }
import ./sample { Word }

pub const max_components = 40  // This many fit in a line, however long their names and amounts are.

pub type Millionths = Decimal(6)

// How much of a component there is, in whatever unit the lab uses. The range is far wider than any
// true amount, so that a wild reading is reported as a large error and not as a bad line.
pub type Amount = Millionths where -1_000_000 <= it <= 1_000_000

pub type StandardDeviation = Amount where it > 0

// `sd` is how much a sound analyzer's readings of this component scatter.
pub data Component is Json { name: Word, certified: Amount, sd: StandardDeviation }

pub type Components = List<Component>
  where 1 <= it.size <= max_components
      and Set.of(it.map(component => component.name)).size == it.size,
    "must be 1 to 40 components, each with its own name"

pub data Reference is Json { name: Word, components: Components }

// The order of the components doesn't make a different reference.
pub fn Reference.is_same_as(self, other: Reference) -> Bool {
  claim result == differs_only_in_order(self, other)

  @name == other.name
    and @components.all(component => other.components.has(component))
    and other.components.all(component => @components.has(component))
}

// An amount for each of the reference's components, in their order.
pub type Reading = List<Amount>

// Reads fields such as `CaO=64.2`. Each component has to be there once, in any order.
pub fn Reference.parse_reading(self, fields: [Str]) -> Reading? {
  claim if result is some(reading) { is_reading_of(@components, fields, reading) }

  // A result isn't refused if it has a field for each component, and each is a valid amount.
  claim if fields.size == @components.size and @components.all(each => has_amount(fields, each)) {
    result is not none
  }

  if fields.size != @components.size { return none }
  var reading = Reading()
  for component in @components {
    field = try fields.first_where(each => each.cut('=').0 == component.name)
    number = try Millionths.read(try field.cut('=').1)
    reading.push(try Amount.of(number))
  }

  reading
}

pub fn Reference.format_reading(self, reading: [Amount]) -> Text {
  require reading.size == @components.size

  List
    .filled_by(
      reading.size,
      i => "{@components[i].name}={reading[i].text().without_trailing_zeros()}",
    )
    .join(" ")
}

// ## What the claims mean by a reading

// Each amount is the one that's written after its own component's name, and there are no more
// fields than components.
pub spec fn is_reading_of(components: [Component], fields: [Str], reading: [Amount]) -> Bool {
  reading.size == components.size
    and fields.size == components.size
    and every i, component in components {
      any field in fields { amount_in(field, component) == reading[i] }
    }
}

// Some field names this component, and any that does has a valid amount.
spec fn has_amount(fields: [Str], component: Component) -> Bool {
  named = fields.filter(field => field.cut('=').0 == component.name)
  not named.is_empty() and every field in named { amount_in(field, component) is not none }
}

spec fn amount_in(field: Str, component: Component) -> Amount? {
  (name, number) = field.cut('=')
  if name == component.name { Amount.of(try Millionths.read(try number)) } else { none }
}

// ## What the claims mean by the same reference

pub spec fn differs_only_in_order(a: Reference, b: Reference) -> Bool {
  a.name == b.name
    and every component: Component { a.components.has(component) == b.components.has(component) }
}
