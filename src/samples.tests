// The sample data that several tests share.
import ./shelters { Shelter, Shelters }

pub fn sample_shelters() -> Shelters {
  var shelters = Shelters()
  shelters.put("B1", Shelter("B1", "Char Kukri", ["Kukri", "চর কুকরি"]))
  shelters.put("B2", Shelter("B2", "Monpura", ["মনপুরা"]))
  shelters.put("B3", Shelter("B3", "Rampur", []))
  shelters.put("B4", Shelter("B4", "Rajpur", []))
  shelters.put("H1", Shelter("H1", "Hatiya", []))
  shelters.put("H2", Shelter("H2", "Hatiya 2", []))
  shelters
}
