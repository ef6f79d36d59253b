// What's in the drum. `liters` is the water in it when it's soaking. The next three columns scale
// the share of that water that it loses each second, how hard it throws and twists the cabinet, and
// the gallop's twist alone. Soaking, it creeps too weakly to walk below `budging_rpm`, which is
// higher for a softer shake.
pub table Load | title: Str | dry_kilograms: F64 | liters: F64 | shedding: F64 | shake: F64
    | veer: F64 | budging_rpm: F64 {
  everyday | "Everyday" | 12.0 | 8.0  | 1.0 | 1.0 | 1.0 | 55.0
  towels   | "Towels"   | 16.0 | 16.0 | 2.0 | 0.7 | 1.0 | 60.0
  duvet    | "Duvet"    | 10.0 | 10.0 | 0.5 | 1.0 | 4.0 | 55.0
}

pub fn Load.next(self) -> Load? { Load.all.get(Int(self) + 1) }
