// What an import did, or would do. These are only the facts, and views/preview.stet words them.
import ../catalog { Trait }
import ../identity { Doubt }
import ../roster { Stage }

// Lines count from 1, as they do in the file, and columns from 0.
pub data Report {
  added: Int = 0,
  known: Int = 0,
  left_out: List<LeftOut> = [],
  // The refusals that moved a card, and those that have to be recorded by hand.
  moves: List<Refusal> = [],
  unheeded: List<Refusal> = [],
  switches: List<Switch> = [],
  mentions: List<Mention> = [],
  // The columns whose headings say "declined", though they aren't used for Stage.
  mentioning_columns: List<Int> = [],
}

pub data LeftOut { line: Int, problem: Problem }

pub type Problem =
  | no_name
  | bad_address(address: Text)
  | unknown_stage(word: Text)
  | in_doubt(doubt: Doubt, name: Text)

// A row that says that its person declined, and the stage that their card was at.
pub data Refusal { line: Int, name: Text, stage: Stage }

// A category that was switched to several answers, and the traits that were split.
pub data Switch { category: Text, compounds: List<Trait> }

// A row that says "declined" where that isn't read as a refusal.
pub data Mention { line: Int, name: Text, columns: List<Int> }
