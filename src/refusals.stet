// Puts into words why a line was refused.
import ./anatomy { Bone, Part }
import ./command { Mistake }
import ./explain
import ./hall { Hall, Refusal }
import ./pairs { Pair }
import ./wording { bone_name, capitalized, pair_name, stand_letter }

pub fn mistake_text(hall: Hall, mistake: Mistake) -> Text {
  match mistake {
    :unknown_command => "That isn't a command. Type \"help\" for a list."
    :usage(verb) => "Type \"{verb.usage}\" to {verb.purpose}."
    :no_such_part =>
      "You can measure a {wording.listed(Part.all.map(part => Text(part.name)), "or")}."
    :no_such_bone => "Name a bone by its number, from 1 to {hall.crate.size}."
    :no_such_stand =>
      "Name a skeleton by its letter, from A to {stand_letter(hall.stand_count - 1)}."
  }
}

pub fn move_text(crate: [Bone], refusal: Refusal) -> Text {
  capitalized(match refusal {
    :misfit(id, :socket(holder)) => explain.misfit(crate, id, holder)
    :misfit(_, _) => panic("only a spine is offered to a stand, and any spine fits")
    :occupied(id) => "{bone_name(crate, id)} is already there. Detach it first, or swap the two."
    :no_holder(id, stand) => {
      parent = crate[id].part.parent else panic("a spine needs no holder")
      "{stand_letter(stand)} has no {parent.name} to hold {bone_name(crate, id)}."
    }
    :different_parts(a, b) => "{bone_name(crate, a)} and {bone_name(crate, b)} are different parts."
    :nothing_to_do => "that wouldn't change anything."
  })
}

pub fn nothing_to_undo() -> Text { "There's no move to take back." }

pub fn already_struck(pair: Pair) -> Text { "{pair_name(pair)} is already struck." }

pub fn not_struck(pair: Pair) -> Text { "{pair_name(pair)} isn't struck." }
