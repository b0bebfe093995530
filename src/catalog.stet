// The panels and tanks that the fitter sells, and the systems that can be made of them.
import json { Json }

pub type Euros = Decimal(2)
pub type Kilograms = Decimal(1)

// These ranges are far wider than any rooftop heater needs. They catch a number in the wrong unit.
type Price = Euros where 0 <= it <= 1_000_000
type Weight = Kilograms where 0 <= it <= 10_000
pub type PanelCount = Int where 1 <= it <= 20
pub type Litres = Int where 40 <= it <= 5000
type Name = Text where not it.is_blank(), "can't be blank"

pub data Panel is Json {
  name: Name,
  price: Price,
  filled_kg: Weight,
  area_m2: F64 where 0.1 <= it <= 20.0,
  efficiency: F64 where 0.0 <= it <= 1.0,  // The share of the sun that a cold panel collects.
  loss_w_per_m2_k: F64 where 0.1 <= it <= 50.0,
  max_count: PanelCount = 1,
}

pub data Tank is Json {
  name: Name,
  price: Price,
  empty_kg: Weight,
  litres: Litres,
  loss_w_per_k: F64 where 0.0 <= it <= 50.0,
  backup_kw: F64 where 0.0 <= it <= 30.0,
  thermostat_c: F64 where 30.0 <= it <= 80.0 = 60.0,
}

type Panels = List<Panel>
  where are_distinct_names(it.map(panel => panel.name)), "needs one or more, with different names"

type Tanks = List<Tank>
  where are_distinct_names(it.map(tank => tank.name)), "needs one or more, with different names"

fn are_distinct_names(names: [Name]) -> Bool {
  not names.is_empty() and Set.of(names).size == names.size
}

pub data Catalog is Json { panels: Panels, tanks: Tanks }

pub fn Catalog.parse(text: Str) -> Catalog { json.decode_strict<Catalog>(text) }

// One tank, heated by some panels of one kind.
pub data System { panel: Panel, panel_count: PanelCount, tank: Tank }

// Returns every combination, in the catalog's order.
pub fn Catalog.systems(self) -> List<System> {
  // None is left out, made up or listed twice.
  claim every system: System { is_listed(system, result) == @offers(system) }
  claim result.size == @panels.sum(panel => panel.max_count) * @tanks.size

  var systems = List<System>()
  for panel in @panels { systems.append(systems_with(panel, @tanks)) }

  systems
}

fn systems_with(panel: Panel, tanks: [Tank]) -> List<System> {
  claim result.size == panel.max_count * tanks.size
  claim every system: System {
    is_listed(system, result)
      == (identical(system.panel, panel)
        and system.panel_count <= panel.max_count
        and any tank in tanks { identical(system.tank, tank) })
  }

  var systems = List<System>()
  for panel_count in 1..panel.max_count + 1 {
    systems.append(tanks.map(tank => System { panel, panel_count, tank }))
  }

  systems
}

// The fitter sells this system.
pub spec fn Catalog.offers(self, system: System) -> Bool { is_made_of(system, @panels, @tanks) }

spec fn is_made_of(system: System, panels: [Panel], tanks: [Tank]) -> Bool {
  system.panel_count <= system.panel.max_count
    and (any panel in panels { identical(system.panel, panel) })
    and (any tank in tanks { identical(system.tank, tank) })
}

pub spec fn is_listed(system: System, systems: [System]) -> Bool {
  any listed in systems { identical(listed, system) }
}

pub fn System.name(self) -> Text { "{@panel_count} x {@panel.name} + {@tank.name}" }

pub fn System.price(self) -> Euros { @panel.price * @panel_count + @tank.price }

// Returns the load on the roof. A litre of water weighs a kilogram.
pub fn System.full_weight(self) -> Kilograms {
  @panel.filled_kg * @panel_count + @tank.empty_kg + Kilograms(@tank.litres)
}
