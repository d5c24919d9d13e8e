// A model of the player's reading: it reads the evidence back from what's printed. The other models
// work from this alone. None of them has a test in it, and none may call the program that it
// checks.

pub data SeenBone {
  number: Int,
  name: Text,  // Such as "horned skull 9".
  part: Text,
  joint: Text?,                      // A spine shows none.
  sockets: Map<Text, Text> = Map(),  // The shape for each part that hangs from it.
  length: Int,
  stain: Text,
  implied: Text,  // The last column, which the bench doesn't have.
  holder: Int?,
  letter: Text?,  // This is none on the bench.
}

pub data SeenSpecies {
  letter: Text,
  name: Text,
  shares: Map<Text, (Int, Int)> = Map(),
  remarks: List<SeenRemark> = [],
  verdict: List<Text> = [],  // Each paragraph below the skeleton, with its mark.
}

pub data SeenRemark { sentence: Text, says: Saying }

pub type Saying = never_in(stain: Text) | jointed(part: Text, shape: Text)

pub data Screen {
  parts: List<Text> = [],
  layers: List<(Text, Text)> = [],  // Each stain and its rock, from the top down.
  has_whole_sizes: Bool = false,    // The notes rule out a body size such as 466.5 cm.
  species: List<SeenSpecies> = [],
  bones: List<SeenBone> = [],  // In order of their numbers.
  marks: Text = "",
}

// The field notes have to come before the skeletons.
pub fn read(lines: [Text]) -> Screen {
  var screen = Screen {}
  for section in lines.split_where(line => line.is_empty()) {
    title = section.first() else continue
    if title == "FIELD NOTES" {
      screen.read_notes(section[1..])
    } else if title.starts_with("On the bench") {
      screen.read_outline(section[1..], none)
    } else if title.strip_prefix("Skeletons:") is some(marks) {
      screen.marks = words(marks).join(" ")
    } else if screen.species.find_where(each => title.starts_with("{each.letter} {each.name}"))
        is some(at) {
      end = section.find_where(line => line.contains("✗") or line.contains("✓"))
        else panic("no verdict")
      letter = copy screen.species[at].letter
      if section[1] != "  (an empty stand)" { screen.read_outline(section[1..end], letter) }
      screen.species[at].verdict = paragraphs(section[end..])
    }
  }

  screen.bones.sort_by(bone => bone.number)
  screen
}

fn Screen.read_notes(edit self, lines: [Text]) {
  @parts = words(lines[0].trim_prefix("% of body size"))
  end = lines.find_where(line => line.starts_with("* ")) else panic("no layers")
  for row in lines[1..end] {
    cells = words(row)
    var species = SeenSpecies { letter: cells[0], name: cells[1] }
    for at, part in @parts {
      (low, some(high)) = cells[2 + at].cut('-') else continue
      species.shares[part] = (number(low), number(high))
    }

    @species.push(species)
  }

  for note in paragraphs(lines[end..]) {
    sentence = note.trim_prefix("* ")
    if sentence.starts_with("Body sizes are whole centimeters") {
      @has_whole_sizes = true
    } else if sentence.strip_prefix("From the top down, the layers are ") is some(layers) {
      @read_layers(layers)
    } else {
      @read_remark(sentence)
    }
  }
}

fn Screen.read_layers(edit self, text: Str) {
  layers = text.trim_suffix(". One carcass lies in one layer, or across two that touch.")
  for layer in layers.split(',') {
    [stain, rock] = words(layer) else panic("not a layer: {layer}")
    @layers.push((stain, rock))
  }
}

fn Screen.read_remark(edit self, sentence: Str) {
  said = words(sentence.trim_suffix("."))
  says: Saying = match said {
    ["No", _, "bone", "lay", "in", "the", stain, rock] if @layers.has((stain, rock)) =>
      :never_in(stain)
    ["Every", _, part, "hung", "from", "a", shape, "joint"] => :jointed(part, shape)
    else => panic("not a remark: {sentence}")
  }

  edit species = @species.first_where(each => each.name == said[1]) else panic("no such species")
  species.remarks.push(SeenRemark { sentence, says })
}

// A branch hangs from the nearest bone above it whose own branch is further left.
fn Screen.read_outline(edit self, lines: [Text], letter: Text?) {
  var above = List<(Int, Int)>()  // The column of each one's branch, and its position in `bones`.
  for line in lines {
    column = line.char_list().find('─') else 0
    above.retain(((other, _)) => other < column)
    holder = above.last().map(((_, at)) => at)
    (drawing, after_joint) = line.cut(')')
    joint = drawing.cut('(').1.map(shape => Text(shape))
    cells = words(after_joint else drawing)
    at = cells.find_where(cell => cell.to_int() is not none) else cells.size
    if holder is some(held_by) {
      @bones[held_by].sockets[cells[at - 1]] = joint else panic("no joint: {line}")
    }

    if cells[0] == "no" { continue }
    [_, length, "cm", stain, ..] = cells[at..] else panic("not a bone: {line}")
    above.push((column, @bones.size))
    @bones.push(SeenBone {
      number: number(cells[at]),
      name: cells[..at + 1].join(" "),
      part: cells[at - 1],
      joint,
      length: number(length),
      stain,
      implied: cells[at + 4..].join(" "),
      holder: holder.map(held_by => @bones[held_by].number),
      letter,
    })
  }
}

// Joins wrapped lines into the paragraphs that begin with a mark.
fn paragraphs(lines: [Text]) -> List<Text> {
  var found = List<Text>()
  for line in lines {
    text = line.trim()
    if ["* ", "✗ ", "✓ "].any(mark => text.starts_with(mark)) {
      found.push(text)
    } else {
      found[found.size - 1].add(" {text}")
    }
  }

  found
}

pub fn words(line: Str) -> List<Text> { line.words().map(word => Text(word)) }

fn number(word: Str) -> Int { word.to_int() else panic("not a number: {word}") }
