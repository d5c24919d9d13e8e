// Answers each line that the player types, with the lines to print.
part game_proof

import ./anatomy { BoneId, Part }
import ./arrangements { has_part, is_ruled_out, is_winning_arrangement }
import ./command
import ./explain
import ./guide
import ./hall { Hall, Place, Stand, has_same_bones }
import ./hints { Extent }
import ./moves { Move, is_legal, leads_to }
import ./notebook
import ./notes { Species }
import ./outline
import ./pairs { Pair }
import ./puzzle { Puzzle, is_fair, is_winning_hall, wears_wrongly }
import ./refusals
import ./rounds { Rulings }
import ./sheet
import ./wording { paragraph, stand_letter }

pub type Game {
  pub readonly puzzle: Puzzle,
  pub readonly history: List<Hall> = [],   // The hall before each move that hasn't been taken back.
  pub readonly struck: Set<Pair> = Set(),  // The pairs that are struck, rightly or wrongly.
  help_count: Int = 0,                     // How many times the player has typed why, hint or peek.
  pub readonly is_over: Bool = false,
}
  // Whatever has been played or taken back, the puzzle is still fair.
  claim is_fair(@puzzle)
  claim every earlier in @history { has_same_bones(earlier, @puzzle.hall) }
  claim every pair in @struck { @is_on_sheet(pair) }
  // The game never goes on past a winning hall.
  claim @is_over or not is_winning_hall(@puzzle.species, @puzzle.hall)
  claim @is_over or every earlier in @history { not is_winning_hall(@puzzle.species, earlier) }
  // The evidence and the answer never change.
  claim every method {
    identical(@puzzle.species, old @puzzle.species)
      and @puzzle.owners == old @puzzle.owners
      and has_same_bones(@puzzle.hall, old @puzzle.hall)
  }

spec fn Game.is_on_sheet(self, pair: Pair) -> Bool {
  pair.is_within(@puzzle.hall.crate.size, @puzzle.species.size)
}

// The pair is struck if it's ruled out, and not otherwise.
spec fn Game.is_marked_rightly(self, pair: Pair) -> Bool {
  @struck.has(pair)
    == (@is_on_sheet(pair) and is_ruled_out(@puzzle.hall.crate, @puzzle.species, pair))
}

spec fn has_same_sheet_and_help(before: Game, after: Game) -> Bool {
  identical(after.struck, before.struck) and after.help_count == before.help_count
}

// A legal move is made and counted. Any other changes nothing.
spec fn has_played(before: Game, move: Move, after: Game) -> Bool {
  if is_legal(move, before.puzzle.hall, before.struck) {
    leads_to(move, before.puzzle.hall, before.struck, after.puzzle.hall)
      and after.history == before.history + [before.puzzle.hall]
      and has_same_sheet_and_help(before, after)
  } else {
    identical(after, before)
  }
}

// The hall and the count of moves are as they were before the last move, if there was one.
spec fn has_undone(before: Game, after: Game) -> Bool {
  if before.history.is_empty() {
    identical(after, before)
  } else {
    before.history == after.history + [after.puzzle.hall] and has_same_sheet_and_help(before, after)
  }
}

// This pair is struck or restored, and nothing else changes.
spec fn has_marked(before: Game, pair: Pair, is_struck: Bool, after: Game) -> Bool {
  identical(after, Game { ..before, struck: after.struck }) and every each: Pair {
    after.struck.has(each) == if each == pair { is_struck } else { before.struck.has(each) }
  }
}

// The request for help is counted, and nothing else changes but the sheet.
spec fn has_asked(before: Game, after: Game) -> Bool {
  after.help_count == before.help_count + 1
    and identical(after, Game { ..before, struck: after.struck, help_count: after.help_count })
}

// No right mark is spoiled, and a wrong one is mended if there is any.
spec fn has_improved_sheet(before: Game, after: Game) -> Bool {
  every pair: Pair {
    if before.is_marked_rightly(pair) { after.is_marked_rightly(pair) }
  }
    and (every pair: Pair { before.is_marked_rightly(pair) }
      or any pair: Pair { after.struck.has(pair) != before.struck.has(pair) })
}

pub fn Game.new(take puzzle: Puzzle) -> Game {
  proved require is_fair(puzzle) and not is_winning_hall(puzzle.species, puzzle.hall)
  claim identical(result.puzzle, puzzle) and result.history.is_empty() and not result.is_over

  Game { puzzle }
}

pub fn Game.opening(self) -> List<Text> {
  wording.spaced([guide.story(), notebook.page(@puzzle.species), @show(_ => true), guide.advice()])
}

pub fn Game.respond(edit self, line: Str) -> List<Text> {
  spec parsed = command.parse(line, old @puzzle.hall)

  // A line that's refused changes nothing. Only a move or an undo changes the hall or the count.
  claim if parsed fails _ { identical(self, old self) }
  claim if parsed returns typed {
    match typed {
      some(:move(move)) => has_played(old self, move, self)
      some(:undo) => has_undone(old self, self)
      some(:strike(pair)) => has_marked(old self, pair, true, self)
      some(:unstrike(pair)) => has_marked(old self, pair, false, self)
      some(:why(_)) | some(:peek) => has_asked(old self, self) and identical(@struck, old @struck)
      some(:hint(_)) => has_asked(old self, self) and has_improved_sheet(old self, self)
      some(:quit) => identical(self, Game { ..old self, is_over: true })
      else => identical(self, old self)
    }
  }

  // After a mount, no bone is on a skeleton that's struck for it.
  claim if parsed returns some(:move(:mount)) {
    every pair in @struck { @puzzle.hall.stand_under(pair.bone) != pair.stand }
  }

  // The game ends when the player wins or quits, and at no other time.
  claim if not old @is_over {
    @is_over == (is_winning_hall(@puzzle.species, @puzzle.hall) or parsed returns some(:quit))
  }

  // The answer closes with the ending if the player has won. Otherwise there's no ending.
  claim if not old @is_over {
    if is_winning_hall(@puzzle.species, @puzzle.hall) {
      closes_with(result, @ending())
    } else {
      Game.ending never called
    }
  }

  typed = command.parse(line, @puzzle.hall) catch e {
    return paragraph(refusals.mistake_text(@puzzle.hall, e))
  }

  if typed is some(:why(_) | :hint(_) | :peek) { @help_count += 1 }
  match typed else return [] {
    :move(move) => @play(move)
    :look(some(stand)) => @report(stand)
    :look(none) => @show(_ => true)
    :measure(part) => notebook.comparison(@puzzle.species, @puzzle.hall, part)
    :notes => notebook.page(@puzzle.species)
    :undo => @undo()
    :sheet => sheet.page(@struck, @puzzle.hall)
    :strike(pair) => @strike(pair)
    :unstrike(pair) => @unstrike(pair)
    :why(pair) => explain.why(@puzzle, @rulings(), pair)
    :hint(extent) => @hint(extent)
    :peek => @peek()
    :help => guide.help()
    :quit => {
      @is_over = true
      ["The museum opens as it is."]
    }
  }
}

spec fn closes_with(lines: [Text], last: [Text]) -> Bool {
  last.size <= lines.size and lines[lines.size - last.size..] == last
}

fn Game.play(edit self, move: Move) -> List<Text> {
  proved require moves.is_within(move, @puzzle.hall)
  claim has_played(old self, move, self)
  claim @is_over == (old @is_over or is_winning_hall(@puzzle.species, @puzzle.hall))

  before = copy @puzzle.hall
  moves.apply(edit @puzzle.hall, move, @struck) catch refusal {
    return paragraph(refusals.move_text(before.crate, refusal))
  }

  @history.push(before)
  if not @puzzle.is_won() { return @show_changes(before) }

  @is_over = true
  @show_changes(before) + [""] + @ending()
}

fn Game.undo(edit self) -> List<Text> {
  earlier = @history.pop() else return [refusals.nothing_to_undo()]
  undone = replace(edit @puzzle.hall, earlier)
  @show_changes(undone)
}

fn Game.strike(edit self, pair: Pair) -> List<Text> {
  proved require @is_on_sheet(pair)

  if not @struck.add(pair) { return [refusals.already_struck(pair)] }
  [@sheet_row(pair.bone)]
}

fn Game.unstrike(edit self, pair: Pair) -> List<Text> {
  if not @struck.swap_remove(pair) { return [refusals.not_struck(pair)] }
  [@sheet_row(pair.bone)]
}

fn Game.sheet_row(self, id: BoneId) -> Text {
  sheet.row(@struck, @puzzle.hall, @puzzle.hall.crate[id].part)
}

// This takes a few milliseconds, so it's worked out for each request and not kept.
fn Game.rulings(self) -> Rulings { rounds.rule_out(@puzzle.hall.crate, @puzzle.species) }

fn Game.hint(edit self, extent: Extent) -> List<Text> {
  claim identical(self, Game { ..old self, struck: @struck })
  claim has_improved_sheet(old self, self)

  (hall, rulings) = (@puzzle.hall, @rulings())
  match hints.choose(rulings, @struck, hall, extent) {
    :unstrike(pair) => {
      allowed = explain.allowed(hall.crate, @puzzle.species, pair)
      paragraph("{allowed} It's no longer struck.") + @unstrike(pair)
    }
    :strike(pair) => explain.why(@puzzle, rulings, pair) + @strike(pair)
    :strike_round(round) => {
      @struck.extend(round)
      paragraph("Struck {round.size.with_noun("pair", "pairs")}.") + sheet.page(@struck, hall)
    }
    :nothing_left => paragraph("Nothing more can be ruled out.") + @peek()
  }
}

fn Game.peek(self) -> List<Text> {
  paragraph(explain.photograph(@puzzle, hints.photographed_bone(@puzzle)))
}

fn Game.show_changes(self, before: Hall) -> List<Text> {
  @show(stand => @puzzle.hall.skeleton(stand) != before.skeleton(stand))
}

// Shows some of the skeletons, then the bench, and then how all of the skeletons are doing.
fn Game.show(self, is_wanted: fn(Stand) -> Bool) -> List<Text> {
  var sections = List<List<Text>>(), marks = List<Text>()
  for stand in 0..@puzzle.species.size {
    if is_wanted(stand) { sections.push(@report(stand)) }
    marks.push("{stand_letter(stand)} {if @puzzle.verdict(stand).passes() { "✓" } else { "✗" }}")
  }

  sections.push(outline.bench(@puzzle.hall))
  sections.push(["Skeletons:  {marks.join("   ")}"])
  wording.spaced(sections)
}

fn Game.report(self, stand: Stand) -> List<Text> {
  outline.skeleton(@puzzle, stand) + explain.verdict(@puzzle, stand)
}

fn Game.ending(self) -> List<Text> {
  // What this says is true.
  proved require is_winning_hall(@puzzle.species, @puzzle.hall)
  proved require every id in 0..@puzzle.hall.crate.size { not wears_wrongly(@puzzle, id) }

  hall = @puzzle.hall
  var lines: List<Text> = ["Every skeleton passes, and every beast has its own head."]
  for id in hall.bones_of(:skull).sorted_by(id => @puzzle.owners[id]) {
    lines.push("  The {@puzzle.species[@puzzle.owners[id]].name} was {hall.crate[id].look}.")
  }

  lines.push("You restored the hall in {@history.size.with_noun("move", "moves")}.")
  if @help_count > 0 {
    lines.push("You asked for help {@help_count.with_noun("time", "times")}.")
  }

  lines
}
