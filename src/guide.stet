// Tells the player what the game is: the story and advice on the first screen, and the help.
import ./command { Verb }
import ./wording { paragraph }

const story_text =
  "The museum mounted these beasts from one jumbled crate. Every bone fits its socket, "
    + "but at least one beast wears the wrong head. Move the bones until every skeleton passes."

const advice_text = "Try \"measure skull\", then \"swap\" and two bones' numbers. "
  + "If you're stuck, type \"hint\". Or type \"help\"."

const rules_text =
  "A skeleton passes when it has every part, its stains could come from one carcass, "
    + "nothing in it goes against the field notes, and one body size agrees with all its bones. "
    + "A ? means that the notes don't say, so any length will do. A joint's shape is in parentheses, "
    + "and a bone only fits a socket of its own shape. Beware: a skeleton can pass while it wears a "
    + "bone that another one needs."

pub fn story() -> List<Text> { paragraph(story_text) }

pub fn advice() -> List<Text> { paragraph(advice_text) }

pub fn help() -> List<Text> {
  rows: List<List<Text>> = Verb.all.map(verb => ["  {verb.usage}", verb.purpose])
  terms = paragraph(
    "Name a bone by its number. A limb is a bone with all that hangs from it. "
      + "A pair is a bone and a skeleton, and is ruled out if you can't win with it."
  )
  wording.spaced([paragraph(rules_text), terms + wording.columns(rows)])
}
