import ./wobble { Force }

pub table Mishap | label: Str    | force: Force {
  apple          | "Apple"       | 150
  sneeze         | "Sneeze"      | 190
  hiccup         | "Hiccup"      | 70
  paper_plane    | "Paper plane" | 90
}

// Every mishap takes three bars. It winds up for two, and strikes at the start of the third.
pub const strike_age = 12
pub const length = 18

// A mishap that began `age` steps ago.
pub data Underway { mishap: Mishap, age: Size } where age < length

pub fn Underway.is_striking(self) -> Bool { @age == strike_age }

// The tongue keeps out of the way for the worst of it, so the melody stops too.
pub fn Underway.scares_tongue(self) -> Bool { @age > strike_age - 5 }
