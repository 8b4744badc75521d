// The ways that a run can end.
import io

pub table Outcome | exit_code: u8 {
  clean           | 0
  doubtful        | 1
  bad_input       | 2
  lost_output     | 3
  undecided       | 4
}

// A run that ends early, with any message for the user.
pub data Stop { outcome: Outcome, message: Text? }

pub fn bad_input(message: Str) -> Stop { Stop { outcome: :bad_input, message } }

pub fn lost_output(error: io.Error) -> Stop {
  Stop { outcome: :lost_output, message: "the output couldn't be written: {error}" }
}
