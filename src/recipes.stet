// Reads the recipes file, in which each line is `OUTPUT TOOL WORK INPUT...`.
import graph

pub const max_files = 100_000
pub const max_total_inputs = 1_000_000
pub const max_name_size = 255

// How many milliseconds a build takes on the reference machine, up to a day.
pub type Work = Int where 1 <= it <= 86_400_000

// The inputs are positions in the list that `parse` returns, in the order that the tool takes them.
pub data Recipe { tool: Text, work: Work, inputs: List<Size> }

// A source file has no recipe.
pub data Listing { name: Text, recipe: Recipe? }

pub type RecipeError =
  | bad_line(line_number: Int)
  | bad_name(line_number: Int)
  | bad_work(line_number: Int)
  | second_recipe(line_number: Int)
  | cycle(name: Text)
  | too_large

pub RecipeError is Shown {
  fn text(self) -> LogLine {
    match self {
      :bad_line(n) => "line {n} should be OUTPUT TOOL WORK INPUT..."
      :bad_name(n) => "line {n} has a name that isn't a plain path of up to {max_name_size} bytes"
      :bad_work(n) => "the work on line {n} should be from 1 to 86400000 milliseconds"
      :second_recipe(n) => "line {n} is a second recipe for the same file"
      :cycle(name) => "the file {name} is built from itself"
      :too_large => "the recipes have over {max_files} files or {max_total_inputs} inputs"
    }
  }
}

data Line { tool: Text, work: Work, inputs: List<Text> }

// Workstations save files under these names, so none may lead out of a folder.
fn is_plain_path(name: Str) -> Bool {
  name.size <= max_name_size
    and name.chars.all(c => not c.is_unsafe_to_print() and c is not '\\' | ':')
    and name.split('/').all(part => part is not "" | "." | "..")
}

fn parse_lines(text: Str) -> Map<Text, Line> {
  var lines = Map<Text, Line>()
  for index, line in text.lines() {
    if line.is_blank() or line.trim_start().starts_with("#") { continue }
    line_number = index + 1
    words = line.words().list()
    [output, tool, digits, ..] = words[..] else fail RecipeError.bad_line(line_number)
    if not words.all(word => is_plain_path(word)) { fail RecipeError.bad_name(line_number) }
    if lines.has(output) { fail RecipeError.second_recipe(line_number) }

    number = digits.parse_digits(10) else fail RecipeError.bad_work(line_number)
    work = Work.of(number) else fail RecipeError.bad_work(line_number)
    lines[output] = Line { tool, work, inputs: words[3..].map(word => copy word) }
  }

  lines
}

// Returns every file that the recipes name, each after all of its inputs.
pub fn parse(text: Str) -> List<Listing> {
  lines = parse_lines(text)
  var edges = List<(Text, Text)>()
  for output, line in lines {
    for input in line.inputs { edges.push((output, input)) }
  }

  names = match take graph.dependency_order(lines.keys(), edges) {
    :sorted(sorted) => sorted
    :cycle(ring) => fail RecipeError.cycle(ring[0])
  }

  if names.size > max_files or edges.size > max_total_inputs { fail RecipeError.too_large }

  var positions = Map<Text, Size>(), listings = List<Listing>()
  for name in names {
    recipe = lines.get(name).map(line => Recipe {
      tool: line.tool,
      work: line.work,
      inputs: line.inputs.map(input => positions.get(input) else panic("inputs come first")),
    })

    positions[name] = listings.size
    listings.push(Listing { name, recipe })
  }

  listings
}
