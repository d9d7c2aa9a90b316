// Something that's wrong in one of the diary's files. The code that opened the file adds its name.
pub data Mistake { message: Text }

pub fn Mistake.on_line(line: Int, message: Str) -> Mistake {
  Mistake { message: "line {line}: {message}" }
}

pub fn Mistake.in_file(self, name: Str) -> Mistake { Mistake { message: "{name}: {@message}" } }
