// What the other test files share.
import ./analyzer { Outcome }
import ./reference { Component, Reference }

pub const reference_json = """
  \{"name": "ref", "components": [
    \{"name": "CaO", "certified": 64, "sd": 1},
    \{"name": "SiO2", "certified": 21, "sd": 0.5}
  ]}
  """

pub const cement: Reference = Reference {
  name: "ref",
  components: [
    Component { name: "CaO", certified: 64, sd: 1 },
    Component { name: "SiO2", certified: 21, sd: 0.5 },
  ],
}

pub const good: Outcome = :measured([64, 21])
pub const far_off: Outcome = :measured([68, 21])
