// The names that the player sees, and the layout of paragraphs and tables.
import unicode
import unicode/wrapping
import ./anatomy { Bone, BoneId }
import ./hall { Stand }
import ./pairs { Pair }
import ./sizes { Share, SizeRange }

const page_width = 78

pub fn stand_letter(stand: Stand) -> Char { Char(u8('A' + stand)) }

// Returns a name such as "horned skull 9".
pub fn bone_name(crate: [Bone], id: BoneId) -> Text {
  bone = crate[id]
  "{bone.look} {bone.part.name} {id + 1}".trim()
}

// Returns a name such as "9 C", as the player would type it.
pub fn pair_name(pair: Pair) -> Text { "{pair.bone + 1} {stand_letter(pair.stand)}" }

pub fn share_text(share: Share) -> Text { "{share.low}-{share.high}" }

pub fn range_text(range: SizeRange) -> Text {
  if range.smallest == range.largest {
    "{range.smallest}"
  } else {
    "{range.smallest}-{range.largest}"
  }
}

pub fn capitalized(text: Str) -> Text { "{text.first_bytes(1).upper_ascii()}{text[1..]}" }

// Returns a list such as "neck, skull or tail".
pub fn listed(items: [Text], conjunction: Str) -> Text {
  if items.size <= 1 { return items.join("") }
  "{items[..items.size - 1].join(", ")} {conjunction} {items[items.size - 1]}"
}

// Wraps the text, with `lead` before its first line and the others indented to match.
pub fn paragraph(text: Str, lead: Str = "") -> List<Text> {
  indent = " ".repeat(lead.char_count())
  rows = wrapping.at_spaces(text, F64(page_width - indent.size), word => F64(word.char_count()))
  List.filled_by(rows.size, at => "{if at == 0 { lead } else { indent[..] }}{rows[at]}")
}

pub fn columns(rows: [List<Text>], alignments: [unicode.Align] = []) -> List<Text> {
  unicode.format_table(rows, alignments).lines().map(line => Text(line.trim_end()))
}

// Puts a blank line between the sections that have anything in them.
pub fn spaced(sections: [List<Text>]) -> List<Text> {
  sections.filter(section => not section.is_empty()).join([""])
}
