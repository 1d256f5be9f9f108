// The herds that have been announced, in the order that they get their turn at the trough.
import bytes { Bytes }

// These quotas are far more than one well can serve.
pub const max_herds = 200
pub const max_liters = 20_000

pub type Name = Text where 1 <= it.size <= 32
pub type Liters = Int where 1 <= it <= max_liters

pub type Refusal = already_announced | line_full

pub type Herd { pub readonly name: Name, pub readonly need: Liters }

pub type Line { pub readonly herds: List<Herd> = [] }

pub Herd is Bytes
pub Line is Bytes

pub fn Line.new() -> Line { Line {} }

pub fn Line.herd(self, name: Str) -> Herd? { @herds.first_where(herd => herd.name == name) }

pub fn Line.announce(edit self, name: Name, need: Liters) fails Refusal {
  if @herd(name) is not none { fail :already_announced }
  if @herds.size >= max_herds { fail :line_full }
  @herds.push(Herd { name, need })
}
