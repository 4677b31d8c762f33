// The kinds of work that a business can be listed under.
pub table Trade | label: Str {
  plumber       | "Plumber"
  electrician   | "Electrician"
  painter       | "Painter"
  carpenter     | "Carpenter"
  roofer        | "Roofer"
  heating       | "Heating and cooling"
  gardener      | "Gardener"
  cleaner       | "Cleaner"
  handyperson   | "Handyperson"
  appliances    | "Appliance repair"
  locksmith     | "Locksmith"
  mason         | "Mason"
  pest_control  | "Pest control"
  mover         | "Mover"
  other         | "Other trade"
}
