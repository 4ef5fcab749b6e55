// Who's who, by generation.

pub table Character | title: Str | color: Literal | trim: Literal | scale: F64 {
  argyle            | "Argyle"   | "#e8705a"      | "#fbe3c0"     | 1.08
  bobbin            | "Bobbin"   | "#3fa7a0"      | "#e3f6ec"     | 0.8
  tuft              | "Tuft"     | "#f0b63f"      | "#fff4d2"     | 0.6
  lint              | "Lint"     | "#a88be0"      | "#f1e8ff"     | 0.44
}

pub fn character(generation: Int) -> Character { Character.all[generation] }

pub fn name_of(generation: Int) -> Text { character(generation).title }

pub fn caregiver_of(generation: Int) -> Text {
  if generation == 0 { "You" } else { name_of(generation - 1) }
}
