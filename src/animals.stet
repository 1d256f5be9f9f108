// The five kinds of livestock, and what one animal drinks on a visit.

pub table Animal | plural: Str | liters: Int {
  sheep          | "sheep"     | 5
  goat           | "goats"     | 4
  cow            | "cattle"    | 30
  horse          | "horses"    | 35
  camel          | "camels"    | 60
}

pub fn from_word(word: Str) -> Animal? {
  Animal.all.first_where(animal => word.trim_suffix("s") == animal.name or word == animal.plural)
}

expect from_word(each("cow", "cows", "cattle")) == :cow
expect from_word(each("", "s", "wolves")) is none
