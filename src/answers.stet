// Reads a yes or a no, which a volunteer may send in place of a choice's number.
import ./conversations { Choices }
import ./words { Word }

pub type Answer = yes | no

// The word has to be the whole message, and no typo is forgiven.
pub fn of(said: [Word]) -> Answer? {
  [word] = said else return none
  match word.text {
    "yes" | "y" | "হ্যাঁ" | "হ্যা" | "জি" => :yes
    "no" | "n" | "না" => :no
    else => none
  }
}

// Returns the position of the choice that it stands for, or none if it doesn't answer these.
pub fn Answer.position_in(self, choices: Choices) -> Int? {
  match choices.topic {
    :is_resend_of(_) | :is_correction_of(_) | :were_others_wrong(_) => if self == :yes {
      0
    } else {
      1
    }
    :reading | :doubtful_number => if self == :yes and choices.drafts.size == 1 { 0 } else { none }
  }
}
