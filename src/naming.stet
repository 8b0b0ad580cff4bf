// A robot's name: where it comes from, how it's printed, and when two are the same.
import printf

pub type Name {
  given: Text,
  // Each control character and direction mark is U+FFFD here, so that a member's name can't steer
  // the terminal. It's worked out once, since a list prints it for every bout.
  pub readonly printed: Text,
}

pub fn Name.new(given: Str) -> Name { Name { given, printed: printf.replace_control_chars(given) } }

// A robot is named after its file, without the folder or the extension.
pub fn Name.of_file(path: Str) -> Name {
  file_name = path.cut_last('/').1 else path
  stem = file_name.cut_last('.').0
  Name.new(if stem.is_empty() { file_name } else { stem })
}

// This is how --watch finds a robot, so its name may be typed as it's given or as it's printed.
pub fn Name.is_printed_as(self, other: Name) -> Bool { @printed == other.printed }

// Returns a name that a reader would see twice, in the form that was compared.
//
// A direction mark is invisible in a file's name, but it's printed as U+FFFD, just as a control
// character is. So names are compared in two ways: with what can't be seen left out before they're
// printed, and with it left out after.
pub fn repeated(names: [Name]) -> Text? {
  least_repeated(names.map(name => Name.new(bare(name.given)).printed))
    else least_repeated(names.map(name => bare(name.printed)))
}

fn least_repeated(spellings: [Text]) -> Text? {
  sorted = spellings.sorted()
  for i in 1..sorted.size {
    if sorted[i] == sorted[i - 1] { return sorted[i] }
  }

  none
}

// Leaves out the invisible characters, and then the spaces at either end.
fn bare(spelling: Str) -> Text {
  chars = spelling.chars.filter(char => not is_invisible(char))
  first = chars.find_where(char => not is_space(char)) else return ""
  last = chars.find_last_where(char => not is_space(char)) else return ""
  chars[first..=last].map(char => "{char}").join("")
}

fn is_invisible(char: Char) -> Bool {
  char is '\u{ad}' | '\u{200b}'..='\u{200f}' | '\u{2060}' | '\u{feff}'
}

fn is_space(char: Char) -> Bool { char is ' ' | '\u{a0}' }

expect Name.of_file(each("Ram", "Ram.asm", "club.v1/Ram", "./club/Ram.bin")).printed == "Ram"
expect Name.of_file("ram.v2.asm").printed == "ram.v2" and Name.of_file("x/.asm").printed == ".asm"
