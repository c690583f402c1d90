// Who the dancers are. Each formation keeps track of where they stand.

// With fewer than four couples, there's nobody new to progress to.
pub type Couples = u32 where it >= 4, "a ring needs at least 4 couples"

// The lark starts on the left of a couple, and the robin on the right.
pub table Role | title: Str {
  lark         | "Lark"
  robin        | "Robin"
}

pub type Side = left | right

pub fn Side.opposite(self) -> Side {
  if self is :left { :right } else { :left }
}

// Couples are counted from 0 here, and from 1 wherever a person reads them.
pub data Dancer { couple: u32, role: Role }

pub const first_lark = Dancer { couple: 0, role: :lark }

// The ones travel counterclockwise round the ring, and the twos clockwise.
pub fn Dancer.is_one(self) -> Bool { @couple % 2 == 0 }

pub fn Dancer.name(self) -> Text { "{@role.title} {Int(@couple) + 1}" }

pub fn Dancer.initials(self) -> Text { "{@role.title[..1]}{Int(@couple) + 1}" }

// The dancer's position in a list of everyone: Lark 1, Robin 1, Lark 2 and so on.
pub fn Dancer.index(self) -> Size {
  2 * Int(@couple) + if @role is :lark { 0 } else { 1 }
}

pub fn everyone(couples: u32) -> List<Dancer> {
  List.filled_by(2 * Int(couples), index => {
    Dancer { couple: u32(index / 2), role: if index % 2 == 0 { :lark } else { :robin } }
  })
}

expect everyone(2).map(dancer => dancer.name()) == ["Lark 1", "Robin 1", "Lark 2", "Robin 2"]
expect everyone(2).map(dancer => dancer.index()) == [0, 1, 2, 3]
